import ../college/examples { amara, mei, noor, sofia }

fn problems(student: Student) -> List<Problem> { student.problems_with(student.taking()) }

test "the examples' records are in order" {
  for student in [mei(), amara(), sofia(), noor()] { expect problems(student).is_empty() }
}

test "her standing has what she passed before, and only the classes that she finishes" {
  expect mei().earned() == 45.5
  standing = mei().standing_after(mei().taking()[1..])
  expect standing.credits == 57.5
  expect standing.passed.has(:cs_250) and not standing.passed.has(:cs_240)
}

test "a class is a problem out of its season, without its prerequisite, or over the limit" {
  var student = mei()
  student.courses[:cs_310] = :in_person
  expect problems(student)
    == [:not_running(:cs_310), :lacks_prerequisite(:cs_310, :cs_240), :over_limit(19)]
}

test "she can't join a course that she has passed, is taking or isn't ready for" {
  expect mei().can_join(:phil_210)
  expect not [Course.cs_101, :cs_240, :cs_340, :math_220].any(course => mei().can_join(course))
}

test "a course that's only online can't be counted as in person" {
  var student = amara()
  student.courses[:geog_140] = :in_person
  expect student.class_in(:geog_140).is_online
}

test "a term that's past, a first term with passes and a pass without its prerequisites are fine" {
  var student = Student { ..mei(), term: Term { year: 2020, season: :spring }, is_first_term: true }
  _ = student.courses.swap_remove(:cs_101)
  expect problems(student).is_empty()
}
