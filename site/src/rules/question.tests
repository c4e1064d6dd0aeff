import json
import ../college/examples { mei }
import ../helpers { date, first_of_march }

fn without_algorithms(added: List<Course>) -> Question {
  Question { student: mei(), dropped: :cs_240, added }
}

test "a replacement makes her surely full time only if nobody can refuse it" {
  expect without_algorithms([:comm_130]).is_surely_full_time()
  expect without_algorithms([:comm_130, :cs_295]).is_surely_full_time()
  expect not without_algorithms([:cs_295]).is_surely_full_time()
  expect not without_algorithms([:art_125, :cs_295]).is_surely_full_time()
}

test "a class that she's already in needs no consent, even if it's ticked as a replacement" {
  var question = without_algorithms([:cs_295])
  question.student.courses[:cs_295] = :admitted
  _ = question.student.courses.swap_remove(:arth_110)
  expect question.awaiting_consent().is_empty() and question.is_surely_full_time()
}

// A change is made to the newest saved question, which another tab may have edited.
test "a course that she has passed stays passed, if it's joined or removed as a class" {
  var question = without_algorithms([])
  question.enroll(:cs_201, :in_person)
  question.remove(:math_210)
  expect question == without_algorithms([])
}

// Each differs from another only in its course, its grounds or its day.
fn some_approvals() -> List<Approval> {
  [
    :late_drop,
    :consent(:cs_295),
    :consent(:res_299),
    :reduced_load(:medical),
    :reduced_load(:first_term),
    :extension(date("2030-05-14")),
    :extension(date("2029-12-17")),
  ]
}

fn having_sent(approval: Approval) -> Question {
  var question = Question { ..without_algorithms([]), day: first_of_march }
  question.mark_sent(Request { dropped: :cs_240, approval }, mei().term, first_of_march)
  question
}

test "a mark is for that course and that very request, also once it has been saved" {
  for marked in some_approvals() {
    question = json.decode<Question>(json.encode(having_sent(marked)))
    expect some_approvals().filter(each => question.sent_on(each) is not none) == [marked]
    elsewhere = question.about(:stat_200)
    expect elsewhere.sent_on(marked) is none
    expect elsewhere.about(:cs_240).sent_on(marked) == first_of_march
  }
}

test "a mark that's dated after her day is ignored, and marking again replaces it" {
  var question = Question { ..having_sent(:late_drop), day: date("2027-02-28") }
  expect question.sent_on(:late_drop) is none
  request = Request { dropped: :cs_240, approval: :late_drop }
  question.mark_sent(request, mei().term, date("2027-02-28"))
  question.day = first_of_march
  expect question.sent_on(:late_drop) == date("2027-02-28")
  question.unmark(request)
  expect question.sent_on(:late_drop) is none
}

test "her marks outlast the course's removal and a save of her record, but not a change of term" {
  var question = having_sent(:late_drop)
  question.remove(:cs_240)
  question.set_record(Student { ..mei(), stay_ends: date("2029-06-30") })
  question = question.about(:cs_240)
  expect question.sent_on(:late_drop) == first_of_march

  question.set_record(Student { ..mei(), term: Term { year: 2028, season: :spring } })
  expect question.sent.size == 0

  // A tab that still shows the old term can't mark a request in the new one.
  question.mark_sent(Request { dropped: :cs_240, approval: :late_drop }, mei().term, first_of_march)
  expect question.sent.size == 0
}

fn problems_on(day: Str, stay_ends: Str) -> List<Problem> {
  var question = Question { ..without_algorithms([]), day: date(day) }
  question.student.stay_ends = date(stay_ends)
  question.problems()
}

test "a stay that's over is one problem, which is about her day only if the stay reaches her term" {
  expect problems_on("2026-12-17", "2026-12-17") == [:stay_ends_before_term]
  expect problems_on("2026-12-19", "2026-12-17") == [:stay_ends_before_term]
  expect problems_on("2026-12-19", "2026-12-18") == [:stay_ends_before_day(date("2026-12-19"))]
  expect problems_on("2026-12-18", "2026-12-18").is_empty()
}
