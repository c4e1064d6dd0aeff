// The approvals to request, and what to do once she has them.
import time
import ../approval_words { approval_heading, request_advice, request_title }
import ../rules/answer { Answer, fits_stay }
import ../rules/approvals { Approval }
import ../rules/plan { Plan }
import ../words { date_text, titles }
import ./letter { Letter }
import ./tick { Tick }

pub view NextSteps(answer: Answer, best_kept: Plan) {
  title = answer.dropped.title
  replacements = answer.question.replacements()
  is_under = answer.already_under() is not none

  <section class="panel next-steps">
    <h2>"Before you act"</h2>
    <p>{introduction(answer)}</p>
    <ol>
      if is_under {
        <Step title="See the International Office now">
          "You're under full time already, whether or not you drop {title}."
        </Step>
      }
      if answer.is_too_late() {
        <Step title="Take this to the International Office">
          "Tell them that you've missed your last day to start, and ask what you can still do."
        </Step>
        if not fits_stay(best_kept, answer.question.student.stay_ends) {
          <Step title="Raise your stay with the International Office">
            "It ends on {date_text(answer.question.student.stay_ends)}, and you'd graduate after that even if you keep {title}."
          </Step>
        }
      } else if answer.verdict is :no {
        <Step title="Find a way to {if is_under { "reach" } else { "stay" }} full time">
          if answer.question.is_too_late_to_join() {
            "It's too late to add a replacement. Ask the International Office if an exception fits you."
          } else {
            "Add a replacement that counts, or ask the International Office if an exception fits you."
          }
        </Step>
      }
      if answer.is_too_late() and not answer.approvals.is_empty() {
        <li class="aside screen-only">
          <p>
            "The drop would have needed what's below. If you've already sent a request, tick it and give its day, as that may change the answer."
          </p>
        </li>
      }
      for approval in answer.approvals key approval {
        <RequestStep answer={answer} approval={approval}/>
      }
      if answer.verdict is not :no {
        if answer.plan.summer() is some(summer) {
          <Step title="Reserve your place in {summer.term.label()}">
            "Your graduation date depends on it."
          </Step>
        }
        if replacements.is_empty() {
          <Step title="Drop {title}" due={answer.due}>
            "Hand the drop form to the Registrar."
            if answer.needs_late_drop() { " That due day holds only if you get the late drop." }
          </Step>
        } else {
          <Step title="Swap {title} for {titles(replacements)}" due={answer.due}>
            "Put both changes on one form for the Registrar, so that there's no gap between them."
          </Step>
        }
      }
    </ol>
    <Letter answer={answer}/>
  </section>
}

fn introduction(answer: Answer) -> Text {
  is_under = answer.already_under() is not none
  advice = match answer.verdict {
    :yes => "You don't need anyone's approval for this."
    :only_if_approved => {
      "Keep going to {answer.dropped.title} until you have every approval in writing. Any request can be refused."
    }
    :no if is_under =>
      "Keep going to {answer.dropped.title}, but that alone doesn't make you full time."
    :no if answer.is_too_late() => "Keep going to {answer.dropped.title}."
    :no => "Keep going to {answer.dropped.title}. The first step here has to be settled before any other."
  }

  if is_under { "{advice} The first step here can't wait." } else { advice }
}

view Step(title: Str, children: view(), due: time.Date? = none) {
  <li>
    <h3>{title}</h3>
    if due is some(day) { <span class="when">"Form due {date_text(day)}"</span> }
    <p>children()</p>
  </li>
}

// Once she's too late this is no step, and is there only for her to say what she has sent. It's
// the same view either way, so that she keeps her place when the day that she types changes that.
view RequestStep(answer: Answer, approval: Approval) {
  live sent = answer.question.sent_on(approval)
  live is_step = answer.requests().has(approval)

  <li class.aside={not @is_step} class.screen-only={not @is_step}>
    <h3>
      {if @is_step { request_title(approval) } else { approval_heading(approval) }}
    </h3>
    if @is_step or @sent is not none {
      <span class="pill" data-verdict="only_if_approved">"Not approved yet"</span>
    }
    if @is_step and answer.ask_by(approval) is some(day) {
      <span class="when">"Ask by {date_text(day)}"</span>
    }
    if @sent is some(day) {
      expected = approval.expected_by(day)
      <span class="when">
        "Sent on {date_text(day)}"
        if expected is some(back) { ", answer expected by {date_text(back)}" }
      </span>
      if @is_step and expected is some(back) and answer.day > back {
        <p class="chase">"The answer was due before your day. If you haven't had it, chase it."</p>
      }
    }
    if @is_step {
      <p>{request_advice(approval, answer.question.student.stay_ends)}</p>
    }
    <Tick answer={answer} approval={approval}/>
  </li>
}
