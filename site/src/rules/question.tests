import ../college/examples { mei }

fn without_algorithms(added: List<Course>) -> Question {
  Question { student: mei(), dropped: :cs_240, added }
}

test "a replacement makes her surely full time only if nobody can refuse it" {
  expect without_algorithms([:comm_130]).is_surely_full_time()
  expect without_algorithms([:comm_130, :cs_295]).is_surely_full_time()
  expect not without_algorithms([:cs_295]).is_surely_full_time()
  expect not without_algorithms([:art_125, :cs_295]).is_surely_full_time()
}

test "a class that she's already in needs no consent, even if it's ticked as a replacement" {
  var question = without_algorithms([:cs_295])
  question.student.courses[:cs_295] = :admitted
  _ = question.student.courses.swap_remove(:arth_110)
  expect question.awaiting_consent().is_empty() and question.is_surely_full_time()
}

// A change is made to the newest saved question, which another tab may have edited.
test "a course that she has passed stays passed, if it's joined or removed as a class" {
  var question = without_algorithms([])
  question.enroll(:cs_201, :in_person)
  question.remove(:math_210)
  expect question == without_algorithms([])
}
