// When her form is due, and how soon she has to start, given what she has already sent.
import time
import ./approvals { Approval }
import ./question { Question }
import ./student { Student }

// A last day that her form or an approval has to meet.
pub type Deadline = to_join | to_drop | end_of_term | end_of_stay

pub fn Deadline.day(self, student: Student) -> time.Date {
  match self {
    :to_join => student.term.last_day_to_join()
    :to_drop => student.term.last_day_to_drop()
    :end_of_term => student.term.last_day()
    :end_of_stay => student.stay_ends
  }
}

pub spec fn usual_due(question: Question) -> time.Date {
  term = question.student.term
  if question.replacements().is_empty() { term.last_day_to_drop() } else { term.last_day_to_join() }
}

// She has chosen illness, has no replacement that counts, and would otherwise be too late.
pub spec fn calls_for_late_drop(question: Question, day: time.Date, approvals: [Approval]) -> Bool {
  others = approvals.filter(approval => approval != :late_drop)
  question.exception == :medical
    and question.replacements().is_empty()
    and not is_in_time(question, day, others, question.student.term.last_day_to_drop())
}

// Asked for on `start`, it's back by the due day, and an extension is back within her stay too.
pub spec fn is_back_in_time(
  approval: Approval,
  start: time.Date,
  due: time.Date,
  stay_ends: time.Date,
) -> Bool {
  back = start.day_number() + approval.wait()
  back <= due.day_number() and (approval is not :extension(_) or back <= stay_ends.day_number())
}

// A request that she sent any later than this can't be back when she needs it.
pub spec fn was_sent_in_time(question: Question, approval: Approval, due: time.Date) -> Bool {
  question.sent_on(approval) is some(sent)
    and is_back_in_time(approval, sent, due, question.student.stay_ends)
}

// Requests run side by side, so each has only its own wait.
pub spec fn is_in_time(
  question: Question,
  start: time.Date,
  approvals: [Approval],
  due: time.Date,
) -> Bool {
  start <= due and every approval in approvals {
    was_sent_in_time(question, approval, due)
      or is_back_in_time(approval, start, due, question.student.stay_ends)
  }
}

// Puts a late drop before her usual approvals, if she needs one and may ask.
pub fn with_any_late_drop(
  question: Question,
  day: time.Date,
  usual: List<Approval>,
) -> List<Approval> {
  require not usual.has(:late_drop)
  spec has_late_drop = result.has(:late_drop)
  claim has_late_drop == calls_for_late_drop(question, day, result)
  claim if has_late_drop { result.first() == :late_drop } else { result == usual }
  claim every other: Approval { other == :late_drop or result.has(other) == usual.has(other) }
  claim if has_late_drop and usual.is_empty() { day > usual_due(question) }
  claim if usual.all_distinct(each => each) { result.all_distinct(each => each) }

  may_ask = question.exception == :medical and question.replacements().is_empty()
  if may_ask and day > last_day_to_start(question, usual, :to_drop) {
    [Approval.late_drop] + usual
  } else {
    usual
  }
}

pub fn deadline_for_form(question: Question, approvals: [Approval]) -> Deadline {
  claim result.day(question.student)
    == if approvals.has(:late_drop) {
      question.student.term.last_day()
    } else {
      usual_due(question)
    }

  if approvals.has(:late_drop) { return :end_of_term }
  if question.replacements().is_empty() { :to_drop } else { :to_join }
}

// An approval has to be back by her form's deadline, unless it's an extension of a stay that ends
// before that.
pub fn deadline_for_approval(approval: Approval, form: Deadline, student: Student) -> Deadline {
  if approval is :extension(_) and student.stay_ends < form.day(student) {
    :end_of_stay
  } else {
    form
  }
}

// This takes no account of her marks.
fn last_day_to_send(approval: Approval, form: Deadline, student: Student) -> time.Date {
  claim every start: time.Date {
    (start <= result) == is_back_in_time(approval, start, form.day(student), student.stay_ends)
  }

  needed_by = deadline_for_approval(approval, form, student).day(student)
  needed_by.plus_days(-approval.wait()) else panic("the year is out of range")
}

// A sent request has no ask-by day, unless she had already missed that when she sent it.
pub fn ask_by_day(question: Question, approval: Approval, form: Deadline) -> time.Date? {
  spec due = form.day(question.student)
  claim (result is none) == was_sent_in_time(question, approval, due)
  claim if result is some(last) {
    every start: time.Date {
      (start <= last) == is_back_in_time(approval, start, due, question.student.stay_ends)
    }
  }

  last = last_day_to_send(approval, form, question.student)
  if question.sent_on(approval) is some(sent) and sent <= last { none } else { last }
}

pub fn last_day_to_start(question: Question, approvals: [Approval], form: Deadline) -> time.Date {
  claim every start: time.Date {
    (start <= result) == is_in_time(question, start, approvals, form.day(question.student))
  }

  var last = form.day(question.student)
  for approval in approvals {
    if ask_by_day(question, approval, form) is some(day) and day < last { last = day }
  }

  last
}
