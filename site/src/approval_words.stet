// Every way in which an approval is put into words.
import time
import ./rules/approvals { Approval }
import ./rules/exceptions { Exception }
import ./rules/question { Question }
import ./words { capitalized, date_text }

// What it's called in passing, as on a tick or the timeline.
pub fn approval_name(approval: Approval) -> Text {
  match approval {
    :late_drop => "a late drop"
    :consent(course) => "consent to join {course.title}"
    :reduced_load(_) => "a reduced load"
    :extension(_) => "an extension"
  }
}

// Its name with its grounds or its day. `whose` is "your" on the page, and "my" in her message.
fn full_name(approval: Approval, whose: Str) -> Text {
  match approval {
    :late_drop | :consent(_) => approval_name(approval)
    :reduced_load(grounds) => "a reduced course load {grounds_text(grounds)}"
    :extension(until) => "an extension of {whose} stay to {date_text(until)}"
  }
}

table grounds_text(grounds: Exception) -> Str {
  :medical    => "for illness or injury"
  :first_term => "for first-term difficulty"
  :final_term => "for a final term"
}

// A heading that names it, and doesn't tell her to ask for it.
pub fn approval_heading(approval: Approval) -> Text { capitalized(full_name(approval, "your")) }

// The title of the step in which she asks for it.
pub fn request_title(approval: Approval) -> Text {
  ask = match approval {
    :late_drop => "Ask the Dean for"
    :consent(_) => "Ask for"
    :reduced_load(_) | :extension(_) => "Request"
  }

  "{ask} {full_name(approval, "your")}"
}

pub fn request_advice(approval: Approval, stay_ends: time.Date) -> Text {
  match approval {
    :late_drop => "The Dean decides. You can ask because of illness or injury. Without it, you can't drop in time."
    :consent(_) =>
      "Its instructor decides. Until then you have no place in it, and its credits aren't yours."
    :reduced_load(grounds) =>
      "The International Office decides. Bring {evidence(grounds)}. It covers this term only."
    :extension(_) => "The International Office decides. Bring this plan and proof of funds for the extra time. Without it, you'd have to leave by {date_text(stay_ends)} with no degree."
  }
}

table evidence(grounds: Exception) -> Str {
  :medical    => "a doctor's letter that advises a lighter load"
  :first_term => "a note from your adviser that describes the difficulty"
  :final_term => "the Registrar's check that your other courses finish the degree"
}

// What her message says about it: when she sent for it, or else that she needs it.
pub fn request_in_message(approval: Approval, question: Question) -> Text {
  (ask, name) = match approval {
    :late_drop =>
      ("I still need to ask the Dean for", "{approval_name(approval)}, {grounds_text(:medical)}")
    :consent(course) => ("I still need", "the instructor's consent to join {course.label()}")
    :reduced_load(_) | :extension(_) => ("I would like to request", full_name(approval, "my"))
  }

  day = question.sent_on(approval) else return "{ask} {name}."
  "On {date_text(day)}, I sent my request for {name}. It is not approved yet."
}
