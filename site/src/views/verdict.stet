// The answer in brief, with the three figures that it rests on.
import time
import ../college/policy { full_time }
import ../rules/answer { Answer, fits_stay }
import ../rules/keeping { Keeping, SoonerSummer }
import ../rules/load { credits_text, load_of }
import ../rules/remedies { way_to_yes }
import ../session
import ../words { and_list, conditions, date_text, joining_is_over, short_answer, titles }
import ./start_day { go_to_day_field }
import ./too_late

pub view VerdictCard(answer: Answer, keeping: Keeping) {
  unsure = answer.question.awaiting_consent()
  admitted = answer.question.student.admitted_to()
  lapsed = answer.question.lapsed()

  <section class="verdict" tabindex="-1" data-verdict={answer.verdict}>
    <header>
      <div role="status">
        <div class="dateline">
          <p class="day" id="answer-day">"This answer is for {date_text(answer.day)}."</p>
          <button
            class="link screen-only"
            aria-describedby="answer-day"
            on.click={go_to_day_field()}
          >
            "Change"
          </button>
          if session.person != :you {
            <p class="example">
              "This is an example, which ignores today's date. “You” uses today."
            </p>
          }
        </div>
        <h2>{headline(answer)}</h2>
        if answer.is_too_late() { <p class="missed">{too_late.what_she_missed(answer)}</p> }
        <p class="because">{because(answer)}</p>
        if answer.verdict is not :no {
          days_left = time.days_between(answer.day, answer.last_start)
          <p class="time-left">
            if answer.needs_late_drop() { "There's only time if the Dean allows a late drop. " }
            "Your last day to start is {date_text(answer.last_start)}, with {days_left.with_noun("day", "days")} left."
            if answer.last_start > answer.question.student.stay_ends {
              " That holds only if you get the extension, since your stay ends before then."
            }
          </p>
        }
      </div>
      <span class="stamp" key={answer.verdict} aria-hidden="true">{short_answer(answer)}</span>
    </header>
    <div role="status">
      if answer.already_under() is some(credits) {
        <p class="already-under">
          <b>"You're under full time already: "</b>
          "only {credits_text(credits)} of your credits count, and you need {credits_text(full_time)}. "
          "Keeping {answer.dropped.title} doesn't fix that."
        </p>
      }
    </div>
    <Figures answer={answer} keeping={keeping}/>
    if keeping.sooner_summer is some(summer) {
      <p class="sooner">{keeping_with_summer(answer, summer)}</p>
    }
    if not admitted.is_empty() {
      <p class="premise">"This answer takes you as enrolled in {titles(admitted)}, as you said."</p>
    }
    if not lapsed.is_empty() {
      <p class="lapsed">
        "{titles(lapsed)} {if lapsed.size == 1 { "has" } else { "have" }} lapsed. "
        {joining_is_over(answer.question.student.term)}
      </p>
    }
    if not unsure.is_empty() {
      <p class="proviso">"These figures hold only if you get consent to join {titles(unsure)}."</p>
    }
    if answer.verdict is not :yes { <WayToYes answer={answer}/> }
  </section>
}

view WayToYes(answer: Answer) {
  live way = way_to_yes(answer.question)

  <footer>
    if @way is some(found) {
      <p>
        <b>"There's a way that needs no approval: "</b>
        "{suggestion(found)} The last day to start that way is {date_text(found.last_start)}."
      </p>
      <button class="primary screen-only" on.click={session.adopt(found.question)}>"Try it"</button>
    } else if answer.is_too_late() {
      <p>{too_late.no_way_to_yes}</p>
    } else {
      <p>"No late-start course or summer session makes this drop safe without an approval."</p>
    }
  </footer>
}

fn suggestion(found: Answer) -> Text {
  steps = conditions(found)
  if steps.is_empty() { "drop it without a replacement." } else { "{and_list(steps)}." }
}

fn headline(answer: Answer) -> Text {
  title = answer.dropped.title
  match answer.verdict {
    :no if answer.is_too_late() => too_late.heading(answer)
    :no => "Don't drop {title} as things stand."
    :only_if_approved => {
      "Don't drop {title} until you have {answer.approvals.size.with_noun("approval", "approvals")}."
    }
    :yes if conditions(answer).is_empty() => "Yes, you can drop {title}."
    :yes => "Yes, you can drop {title} if you {and_list(conditions(answer))}."
  }
}

fn because(answer: Answer) -> Text {
  this_term = match answer.enrollment {
    :enough if not answer.question.is_surely_full_time() =>
      "You'd be full time only with an instructor's consent."
    :enough if answer.already_under() is not none => "You'd become a full-time student."
    :enough => "You'd still be a full-time student."
    :may_ask(_) => "You'd be under full time, which needs an approved exception."
    :barred(:no_exception) => "You'd be under full time, which puts your student status at risk."
    :barred(_) => "You'd be under full time, and the exception that you chose doesn't cover it."
  }

  if not fits_stay(answer.plan, answer.question.student.stay_ends) {
    "{this_term} You'd graduate after your permitted stay ends."
  } else if answer.question.awaiting_consent().is_empty() {
    "{this_term} Graduation fits your permitted stay."
  } else {
    "{this_term} With consent, graduation fits your permitted stay."
  }
}

fn keeping_with_summer(answer: Answer, summer: SoonerSummer) -> Text {
  fit = if summer.is_within_stay { ", within your stay" } else { "" }
  "Keeping {answer.dropped.title} with {summer.term.label()} graduates you on {date_text(summer.graduation)}{fit}."
}

view Figures(answer: Answer, keeping: Keeping) {
  student = answer.question.student
  graduation = answer.plan.last_term().last_day()
  kept_graduation = keeping.plan.last_term().last_day()
  spare_days = time.days_between(graduation, student.stay_ends)

  <dl>
    <div
      class.fails={answer.enrollment is not :enough}
      class.unsure={not answer.question.is_surely_full_time()}
    >
      <dt>"Credits that count"</dt>
      <dd class="figure">
        {credits_text(load_of(answer.classes).counted)}
        <small>" of {credits_text(full_time)} needed"</small>
      </dd>
      <dd>"{credits_text(load_of(student.classes()).counted)} if you keep it"</dd>
    </div>
    <div class.unsure={keeping.graduation_if_dropped is :later}>
      <dt>"Graduation"</dt>
      <dd class="figure">{date_text(graduation)}</dd>
      <dd>
        if keeping.graduation_if_dropped is :same {
          "The same"
        } else {
          {date_text(kept_graduation)}
        }
        " if you keep it"
        if keeping.plan.summer() is some(summer) { " and study in {summer.term.label()}" }
      </dd>
    </div>
    <div class.fails={spare_days < 0}>
      <dt>"Permitted stay"</dt>
      <dd class="figure">
        {spare_days.abs().with_noun("day", "days")}
        <small>
          if spare_days < 0 { " short" } else { " to spare" }
        </small>
      </dd>
      <dd>"Ends {date_text(student.stay_ends)}"</dd>
    </div>
  </dl>
}
