// Her whole plan, with the course or without it.
import ../rules/answer { Answer }
import ../rules/plan { Plan }
import ./term_map { TermMap }

pub view Replanned(answer: Answer, kept: Plan) {
  var is_dropped = true

  <div class="switches">
    <div class="segmented" role="group" aria-label="Which plan to show">
      <button aria-pressed={not @is_dropped} on.click={@is_dropped = false}>
        "If you keep it"
      </button>
      <button aria-pressed={@is_dropped} on.click={@is_dropped = true}>"If you drop it"</button>
    </div>
  </div>
  <TermMap answer={answer} kept={kept} is_dropped={@is_dropped}/>
}
