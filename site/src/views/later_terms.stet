// Tells the story of the dropped course, from this term to graduation.
import ../college/catalog { Course }
import ../college/policy { degree_credits, term_limit }
import ../rules/answer { Answer }
import ../rules/keeping { Keeping }
import ../rules/load { credits_text }
import ../rules/ripple { Delay, Ripple, ripple }
import ../words { and_list, titles, when_it_runs }
import ./replanned { PrintedPlan, Replanned }

pub view LaterTerms(answer: Answer, keeping: Keeping) {
  live spread = ripple(answer.dropped, keeping.plan, answer.plan)

  <section class="panel later-terms">
    <h2>"Later terms"</h2>
    <p>{summary(answer, keeping, @spread)}</p>
    <Replanned answer={answer} kept={keeping.plan} key={answer.dropped}/>
    <PrintedPlan answer={answer}/>
    if not @spread.chain.is_empty() {
      <h3>"What moves, and why"</h3>
      <ol class="chain">
        for at, delay in @spread.chain {
          <Link delay={delay} after={@spread.chain.get(at - 1)?.course}/>
        }
      </ol>
    }
    if not @spread.others.is_empty() {
      moves = @spread.others.map(delay => "{delay.course.title} to {delay.to.label()}")
      <p class="others">"The new plan also moves {and_list(moves)}."</p>
    }
  </section>
}

fn summary(answer: Answer, keeping: Keeping, spread: Ripple) -> Text {
  (title, was, now) = (answer.dropped.title, keeping.plan.last_term(), answer.plan.last_term())
  var sentences = List<Text>()
  sentences.push(match spread.chain.size {
    0 => "Your degree doesn't require {title}, so no later course waits for it."
    1 => "You'd have to take {title} again."
    else => "You'd have to take {title} again, and other courses wait for it."
  })

  if keeping.graduation_if_dropped is :same {
    sentences.push("You'd still graduate in {now.label()}.")
  } else if spread.chain.is_empty() and keeping.graduation_if_dropped is :later {
    sentences.push(
      "But you need {credits_text(degree_credits)} credits, at no more than {credits_text(term_limit)} a term, so graduation moves from {was.label()} to {now.label()}."
    )
  } else {
    sentences.push("Graduation moves from {was.label()} to {now.label()}.")
  }

  unsure = answer.question.awaiting_consent()
  if not unsure.is_empty() {
    sentences.push("That assumes you get consent to join {titles(unsure)}.")
  }

  if keeping.is_stay_too_short {
    sentences.push("Even if you keep the course, the usual plan ends after your stay does.")
  }

  sentences.join(" ")
}

view Link(delay: Delay, after: Course?) {
  <li>
    <b>{delay.course.title}</b>
    <span class="why">
      if after is some(earlier) { "Needs {earlier.title}. " }
      {when_it_runs(delay.course)}
    </span>
    <span class="move"><del>{delay.from.label()}</del> " → " <ins>{delay.to.label()}</ins></span>
  </li>
}
