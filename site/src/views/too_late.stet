// All that a no says just because she has missed her last day to start, in the order of the page.
// The timeline and this term's panel have no such words, and only stop telling her to ask.
import ../approval_words { approval_heading, approval_name, request_in_message }
import ../rules/answer { Answer }
import ../rules/approvals { Approval }
import ../rules/keeping { Keeping }
import ../words { date_text, deadline_name }
import ./step { ListItem, NotApproved, SentOn, Step }

// On the verdict's card

pub fn heading(answer: Answer) -> Text {
  "It's too late to drop {answer.dropped.title} as things stand."
}

pub fn what_she_missed(answer: Answer) -> Text {
  why = match answer.approvals.first_where(each => answer.ask_by(each) == answer.last_start) {
    none => "That was the {deadline_name(answer.form_deadline)}."
    some(approval) => {
      deadline = answer.deadline_for(approval)
      needed_by = deadline.day(answer.question.student)
      var text = "It takes {approval.wait()} days to get {approval_name(approval)}, and you'd need it by {date_text(needed_by)}, the {deadline_name(deadline)}."
      if answer.question.sent_on(approval) is some(sent) {
        text.add(" You sent your request on {date_text(sent)}")
        if approval.expected_by(sent) is some(expected) {
          text.add(", so its answer isn't expected until {date_text(expected)}")
        }

        text.add(".")
      }

      text
    }
  }

  whose = if answer.needs_late_drop() { "Even with a late drop, your" } else { "Your" }
  "{whose} last day to start was {date_text(answer.last_start)}. {why} See the International Office."
}

pub const no_way_to_yes = "No late-start course or summer session gives a yes in time."

// Under "Before you act"

pub fn advice(answer: Answer) -> Text { "Keep going to {answer.dropped.title}." }

pub view Steps(answer: Answer, keeping: Keeping) {
  <Step title="Take this to the International Office">
    "Tell them that you've missed your last day to start, and ask what you can still do."
  </Step>
  if keeping.is_stay_too_short {
    <Step title="Raise your stay with the International Office">
      "It ends on {date_text(answer.question.student.stay_ends)}, and you'd graduate after that even if you keep {answer.dropped.title}."
    </Step>
  }
  if not answer.approvals.is_empty() {
    <ListItem is_aside={true}>
      <p>
        "The drop would have needed what's below. If you've already sent a request, tick it and give its day, as that may change the answer."
      </p>
    </ListItem>
  }
}

// This is there only for her to say what she has sent, so it has no ask-by day, advice or chasing.
pub view RequestAside(answer: Answer, approval: Approval) {
  <h3>{approval_heading(approval)}</h3>
  if answer.question.sent_on(approval) is some(day) {
    <NotApproved/>
    <SentOn day={day} approval={approval}/>
  }
}

// The paragraph of her message that would otherwise make her requests.
pub fn message(answer: Answer) -> Text {
  sent = answer.approvals
    .filter(approval => answer.question.sent_on(approval) is not none)
    .map(approval => request_in_message(approval, answer.question))
  unsure = answer.question.awaiting_consent().map(course => {
    "My figures assume consent to join {course.label()}, which I do not have."
  })

  closing = "I understand that I am too late to drop it as things stand, since my last day to start was {date_text(answer.last_start)}. Could we talk about my options?"
  (sent + unsure + [closing]).join(" ")
}
