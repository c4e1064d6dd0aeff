// The approvals to request, and what to do once she has them.
import ../approval_words { request_advice, request_title }
import ../rules/answer { Answer }
import ../rules/approvals { Approval }
import ../rules/keeping { Keeping }
import ../words { date_text, titles }
import ./letter { Letter }
import ./step { ListItem, NotApproved, SentOn, Step }
import ./tick { Tick }
import ./too_late

pub view NextSteps(answer: Answer, keeping: Keeping) {
  title = answer.dropped.title
  replacements = answer.question.replacements()
  is_under = answer.already_under() is not none

  <section class="panel next-steps">
    <h2>"Before you act"</h2>
    <p>{introduction(answer)}</p>
    <ol>
      if is_under {
        <Step title="See the International Office now">
          "You're under full time already, whether or not you drop {title}."
        </Step>
      }
      if answer.is_too_late() {
        <too_late.Steps answer={answer} keeping={keeping}/>
      } else if answer.verdict is :no {
        <Step title="Find a way to {if is_under { "reach" } else { "stay" }} full time">
          if answer.question.is_too_late_to_join() {
            "It's too late to add a replacement. Ask the International Office if an exception fits you."
          } else {
            "Add a replacement that counts, or ask the International Office if an exception fits you."
          }
        </Step>
      }

      // The item and its tick are the same whatever the verdict, so that she keeps her place when
      // the day that she types makes her too late, or no longer so.
      for approval in answer.approvals key approval {
        <ListItem is_aside={answer.is_too_late()}>
          if answer.is_too_late() {
            <too_late.RequestAside answer={answer} approval={approval}/>
          } else {
            <RequestStep answer={answer} approval={approval}/>
          }
          <Tick answer={answer} approval={approval}/>
        </ListItem>
      }
      if answer.verdict is not :no {
        if answer.plan.summer() is some(summer) {
          <Step title="Reserve your place in {summer.term.label()}">
            "Your graduation date depends on it."
          </Step>
        }
        if replacements.is_empty() {
          <Step title="Drop {title}" due={answer.due}>
            "Hand the drop form to the Registrar."
            if answer.needs_late_drop() { " That due day holds only if you get the late drop." }
          </Step>
        } else {
          <Step title="Swap {title} for {titles(replacements)}" due={answer.due}>
            "Put both changes on one form for the Registrar, so that there's no gap between them."
          </Step>
        }
      }
    </ol>
    <Letter answer={answer}/>
  </section>
}

fn introduction(answer: Answer) -> Text {
  is_under = answer.already_under() is not none
  advice = match answer.verdict {
    :yes => "You don't need anyone's approval for this."
    :only_if_approved => {
      "Keep going to {answer.dropped.title} until you have every approval in writing. Any request can be refused."
    }
    :no if is_under =>
      "Keep going to {answer.dropped.title}, but that alone doesn't make you full time."
    :no if answer.is_too_late() => too_late.advice(answer)
    :no => "Keep going to {answer.dropped.title}. The first step here has to be settled before any other."
  }

  if is_under { "{advice} The first step here can't wait." } else { advice }
}

view RequestStep(answer: Answer, approval: Approval) {
  <h3>{request_title(approval)}</h3>
  <NotApproved/>
  if answer.ask_by(approval) is some(day) { <span class="when">"Ask by {date_text(day)}"</span> }
  if answer.question.sent_on(approval) is some(day) {
    <SentOn day={day} approval={approval}/>
    if approval.expected_by(day) is some(back) and answer.day > back {
      <p class="chase">"The answer was due before your day. If you haven't had it, chase it."</p>
    }
  }
  <p>{request_advice(approval, answer.question.student.stay_ends)}</p>
}
