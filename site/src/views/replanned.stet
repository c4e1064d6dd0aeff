// Her whole plan, with the course or without it, as a map or a table.
import widgets/tabs
import ../rules/answer { Answer }
import ../rules/load { load_of }
import ../rules/plan { Plan }
import ./map_layout { terms_if_dropped, terms_if_kept }
import ./term_map { TermMap }
import ./term_table { TermTable }

table Form | label: Str {
  map      | "Map"
  rows     | "Table"
}

pub view Replanned(answer: Answer, kept: Plan) {
  var is_dropped = true
  var form = Form.map
  live load = load_of(if @is_dropped { answer.classes } else { answer.question.student.classes() })

  <div class="switches screen-only">
    <div class="segmented" role="group" aria-label="Which plan to show">
      <button aria-pressed={not @is_dropped} on.click={@is_dropped = false}>
        "If you keep it"
      </button>
      <button aria-pressed={@is_dropped} on.click={@is_dropped = true}>"If you drop it"</button>
    </div>
    <tabs.Tabs
      id="plan"
      aria-label="How to show the plan"
      items={Form.all}
      selected={@form}
      on.select={@form = value}
    >
      view label(choice) { {choice.label} }
    </tabs.Tabs>
  </div>
  <tabs.Panel id="plan" class="screen-only">
    match @form {
      :map => <TermMap answer={answer} kept={kept} is_dropped={@is_dropped} load={@load}/>
      :rows => <TermTable
        terms={if @is_dropped { terms_if_dropped(answer) } else { terms_if_kept(answer, kept) }}
        load={@load}
        unsure={answer.question.awaiting_consent()}
        stay_ends={answer.question.student.stay_ends}
      />
    }
  </tabs.Panel>
}

// Her requests rest on the plan without the course, so that's the one for paper, whichever she was
// looking at. It's a table, since a long map doesn't fit across a sheet.
pub view PrintedPlan(answer: Answer) {
  <div class="paper-only">
    <h3>"Your plan if you drop {answer.dropped.title}"</h3>
    <TermTable
      terms={terms_if_dropped(answer)}
      load={load_of(answer.classes)}
      unsure={answer.question.awaiting_consent()}
      stay_ends={answer.question.student.stay_ends}
    />
  </div>
}
