import ../college/examples { amara, mei, noor }
import ./student { Student }

fn remedy(student: Student, dropped: Course) -> (List<Course>, Bool)? {
  found = try way_to_yes(Question { student, dropped })
  (found.question.added, found.question.allows_summer)
}

test "one course is preferred to two, and fewer credits to more" {
  expect remedy(mei(), :stat_200) == ([:comm_130], false)
  expect remedy(amara(), :writ_101) == ([:pe_110], false)
}

test "a summer is suggested only when nothing else will do" {
  expect remedy(mei(), :cs_240) == ([:comm_130], true)
}

test "several small courses can add up" {
  expect remedy(noor(), :span_101) == ([:art_125, :comm_130], false)
}

test "nothing makes up for a course that sets a whole chain back a year" {
  expect remedy(amara(), :chem_111) is none
}
