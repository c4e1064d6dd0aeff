// A draft of her message to the International Office, for her to copy or print.
import browser
import icons { Icon }
import widgets/toasts
import ../approval_words { request_in_message }
import ../college/policy { full_time }
import ../rules/answer { Answer }
import ../rules/load { credits_text, load_of }
import ../words { date_text, titles }
import ./too_late

pub view Letter(answer: Answer) {
  text = letter(answer)

  <div class="letter">
    <header>
      <h3>"A message that you could send"</h3>
      <button class="small screen-only" on.click={copy_letter(text)}>
        <Icon name={icons.clipboard}/>"Copy message"
      </button>
      <button class="small screen-only" on.click={Window.print()}>
        <Icon name={icons.printer}/>
        "Print this plan"
      </button>
    </header>
    <blockquote>{text}</blockquote>
  </div>
}

action copy_letter(text: Text) {
  skip if running

  if await Clipboard.write(text) {
    toasts.show("Message copied", kind: :success)
  } else {
    toasts.show("This browser wouldn't copy it. Select the text instead.", kind: :error)
  }
}

fn letter(answer: Answer) -> Text {
  [
    "Dear International Office,",
    situation(answer),
    requests(answer),
    promise(answer),
    "Thank you,",
  ].join("\n\n")
}

fn situation(answer: Answer) -> Text {
  student = answer.question.student
  replacements = answer.question.replacements()
  var text = "I study {student.major.label}, and I am thinking of dropping {answer.dropped.label()} in {student.term.label()}."
  if answer.already_under() is some(credits) {
    text.add(" I am under full time already:")
    text.add(" even with this course, only {credits_text(credits)} of my credits count.")
  }

  if not replacements.is_empty() {
    text.add(" I would add {titles(replacements)} in its place.")
  }

  counted = credits_text(load_of(answer.classes).counted)
  text.add(" My credits that count would be {counted}, of the {credits_text(full_time)} needed.")
  if answer.plan.summer() is some(summer) { text.add(" I would study in {summer.term.label()}.") }
  text.add(" I could graduate on {date_text(answer.plan.last_term().last_day())},")
  text.add(" and my permitted stay ends on {date_text(student.stay_ends)}.")
  if answer.needs_late_drop() {
    text.add(" With a late drop, the due day for my form would be {date_text(answer.due)}.")
  } else {
    text.add(" The due day for my form is {date_text(answer.due)}.")
  }

  text
}

fn requests(answer: Answer) -> Text {
  question = answer.question
  match answer.verdict {
    :yes => "I believe that I need no approval for this. Could you confirm that?"
    :no if answer.is_too_late() => too_late.message(answer)
    :no => {
      // The figures above count her replacements, so the office has to know which aren't sure.
      told = answer.approvals
        .filter(approval => approval is :consent(_) or question.sent_on(approval) is not none)
        .map(approval => request_in_message(approval, question))
      closing =
        "I understand that I cannot drop it as things stand. Could we talk about my options?"
      (told + [Text(closing)]).join(" ")
    }
    :only_if_approved =>
      answer.requests().map(approval => request_in_message(approval, question)).join(" ")
  }
}

// A yes needs no reply, and waiting for one could make her late.
fn promise(answer: Answer) -> Text {
  if answer.verdict is :yes { return "I will hand in my form by {date_text(answer.due)}." }
  "I will stay in the course until I hear from you in writing."
}
