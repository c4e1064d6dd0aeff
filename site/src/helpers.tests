// Builds the dates, students and questions that tests start from.
import random
import time
import ./college/calendar { Term }
import ./college/catalog { Course, Credits, late_start, prerequisites }
import ./college/examples { mei }
import ./college/majors { Major, required_courses }
import ./rules/answer { Answer, answer }
import ./rules/approvals { Approval, Request }
import ./rules/exceptions { Exception }
import ./rules/load { total_credits }
import ./rules/plan { Standing, replan }
import ./rules/question { Question }
import ./rules/student { Student }

pub fn date(text: Str) -> time.Date { time.Date.parse(text) else panic("not a date") }

// This is in good time for each of the examples.
pub const first_of_march = time.Date { year: 2027, month: 3, day: 1 }

pub const spring_2027 = Term { year: 2027, season: :spring }

// An economics student who has passed everything but these, by the end of spring 2027.
pub fn lacking(courses: [Course], credits: Credits) -> Standing {
  passed = required_courses(:economics).filter(course => not courses.has(course))
  Standing { major: :economics, term: spring_2027, passed, credits }
}

pub fn answer_to(question: Question) -> Answer { answer(question) else panic("it has no answer") }

pub type Pick = Int where 0 <= it < 1000

// This builds a student whose record is in order, by passing or joining courses that are open to
// her.
pub fn some_student(
  major: Major,
  is_fall: Bool,
  history: [Pick],
  joined: [(Pick, Bool)],
) -> Student {
  term = Term { year: 2027, season: if is_fall { :fall } else { :spring } }
  var student = Student { ..mei(), major, term, courses: Map() }
  for pick in history {
    passed = student.passed()
    ready = required_courses(major).filter(course => {
      not passed.has(course) and prerequisites(course).all(earlier => passed.has(earlier))
    })

    if not ready.is_empty() { student.courses[ready[pick % ready.size]] = :passed }
  }

  for (pick, is_online) in joined {
    room = 18 - total_credits(student.taking())
    open = Course.all.filter(course => student.can_join(course) and course.credits <= room)
    if open.is_empty() { break }
    course = open[pick % open.size]
    student.courses[course] = if late_start(course) == :by_consent {
      :admitted
    } else if is_online {
      :online
    } else {
      :in_person
    }
  }

  student
}

// Generated lists are mostly short, so these choices come from a seed, to reach every year of
// study. Her stay ends within a year or so of her usual graduation, where a drop can tip it either
// way, but isn't over already.
pub fn some_question(seed: u32) -> Question {
  var rng = random.new(seed)
  history = List.filled_by(rng.below(22), _ => Pick(rng.below(1000)))
  joined = List.filled_by(3 + rng.below(4), _ => (Pick(rng.below(1000)), rng.below(4) == 0))
  var student = some_student(Major.all[rng.below(3)], rng.below(2) == 0, history, joined)
  student.other_credits = Credits.units(5 * rng.below(20 + 8 * history.size))
  student.is_first_term = rng.below(3) == 0
  usual = replan(student.standing_after(student.taking()), none).last_term().last_day()
  near = usual.plus_days([-200, -1, 0, 0, 100, 220, 370][rng.below(7)]) else panic("out of range")
  earliest = student.term.previous().last_day().plus_days(1) else panic("out of range")
  student.stay_ends = if near < earliest { earliest } else { near }

  taking = student.taking()
  var question = Question {
    student,
    dropped: taking[rng.below(taking.size)],
    exception: Exception.all.get(rng.below(4)),
    allows_summer: rng.below(2) == 0,
  }

  for course in question.late_starts() {
    with_it = (copy question).with_replacement(course, true)
    if rng.below(4) == 0 and with_it.problems().is_empty() { question = with_it }
  }

  // Half of them start in good time, and the rest on any day around the deadlines that's in her
  // stay.
  (last_to_join, stay_ends) =
    (student.term.last_day_to_join().day_number(), student.stay_ends.day_number())
  question.day = time.Date.from_day_number(
    if rng.below(2) == 0 {
      min(last_to_join, stay_ends) - 25
    } else {
      min(last_to_join - 22 + rng.below(66), stay_ends)
    }
  )

  question
}

// Marks most of what she might need, mostly around the ask-by days. Some marks are for
// another course, and some are dated after her day.
pub fn with_some_marks(take question: Question, seed: u32) -> Question {
  var rng = random.new(seed ^ 0x5e27)
  (term, taking) = (question.student.term, question.student.taking())
  early = answer(Question { ..copy question, day: date("2000-01-01") }) else return question
  for approval in [Approval.late_drop] + early.approvals {
    if rng.below(4) == 0 { continue }
    dropped = if rng.below(5) == 0 { taking[rng.below(taking.size)] } else { early.dropped }
    offset = if rng.below(2) == 0 { rng.below(10) - 30 } else { rng.below(66) - 24 }
    day = term.last_day_to_join().plus_days(offset) else panic("out of range")
    question.mark_sent(Request { dropped, approval }, term, day)
  }

  question
}
