// How soon she has to start, given what she has already sent.
import time
import ./approvals { Approval }
import ./question { Question }

// A request that she sent any later than this can't be back when she needs it.
pub spec fn was_sent_in_time(question: Question, approval: Approval, due: time.Date) -> Bool {
  question.sent_on(approval) is some(sent)
    and approval.is_back_in_time(sent, due, question.student.stay_ends)
}

// A sent request has no ask-by day, unless she had already missed that when she sent it.
pub fn ask_by(question: Question, approval: Approval, due: time.Date) -> time.Date? {
  claim (result is none) == was_sent_in_time(question, approval, due)
  claim if result is some(last) {
    every start: time.Date {
      (start <= last) == approval.is_back_in_time(start, due, question.student.stay_ends)
    }
  }

  last = approval.ask_by(due, question.student.stay_ends)
  if question.sent_on(approval) is some(sent) and sent <= last { none } else { last }
}

// Requests run side by side, so each has only its own wait.
pub spec fn is_in_time(
  question: Question,
  start: time.Date,
  approvals: [Approval],
  due: time.Date,
) -> Bool {
  start <= due and every approval in approvals {
    was_sent_in_time(question, approval, due)
      or approval.is_back_in_time(start, due, question.student.stay_ends)
  }
}

pub fn last_day_to_start(question: Question, approvals: [Approval], due: time.Date) -> time.Date {
  claim every start: time.Date {
    (start <= result) == is_in_time(question, start, approvals, due)
  }

  var last = due
  for approval in approvals {
    if ask_by(question, approval, due) is some(day) and day < last { last = day }
  }

  last
}
