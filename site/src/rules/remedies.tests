import ../college/examples { amara, mei, noor }
import ../helpers { first_of_march, some_question }
import ./student { Student }

fn remedy(student: Student, dropped: Course) -> (List<Course>, Bool)? {
  found = try way_to_yes(Question { student, dropped, day: first_of_march })
  (found.question.added, found.question.allows_summer)
}

test "one course is preferred to two, and fewer credits to more" {
  expect remedy(mei(), :stat_200) == ([:comm_130], false)
  expect remedy(amara(), :writ_101) == ([:pe_110], false)
}

test "a summer is suggested only when nothing else will do" {
  expect remedy(mei(), :cs_240) == ([:comm_130], true)
}

test "several small courses can add up" {
  expect remedy(noor(), :span_101) == ([:art_125, :comm_130], false)
}

test "nothing makes up for a course that sets a whole chain back a year" {
  expect remedy(amara(), :chem_111) is none
}

// A summer costs her most, then each course, and then each credit.
fn cost(found: Answer) -> (Bool, Int, Int) {
  added = found.question.replacements()
  (found.plan.summer() is not none, added.size, added.sum(course => course.credits.units))
}

// The plain model asks about every choice of late starts, with a summer and without.
fn least_cost_of_yes(question: Question) -> (Bool, Int, Int)? {
  courses = question.late_starts()
  var costs = List<(Bool, Int, Int)>()
  for choice in 0..1 << courses.size {
    var added = List<Course>()
    for at, course in courses {
      if (choice >> at) & 1 == 1 { added.push(course) }
    }

    for allows_summer in [false, true] {
      if answer(Question { ..copy question, added: copy added, allows_summer }) is some(found)
          and found.verdict is :yes {
        costs.push(cost(found))
      }
    }
  }

  costs.min()
}

test "it finds the cheapest yes that trying everything does, or there's none" (seed: u32) {
  question = some_question(seed)
  expect way_to_yes(question).map(cost) == least_cost_of_yes(question)
}
