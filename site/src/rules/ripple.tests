import ../college/majors { required_courses }
import ../helpers { answer_to, some_question }
import ./keeping { if_kept }

test "every course that moves later is listed once, and the chain follows prerequisites" (
  seed: u32,
) {
  question = some_question(seed)
  student = question.student
  found = answer_to(question)
  kept = if_kept(found).plan
  Ripple { chain, others } = ripple(found.dropped, kept, found.plan)

  var moved = List<Delay>()
  for course in required_courses(student.major) {
    from = if student.is_taking(course) { some(student.term) } else { kept.term_of(course) }
    if from is some(was) and found.plan.term_of(course) is some(to) and was.number() < to.number() {
      moved.push(Delay { course, from: was, to })
    }
  }

  expect (chain + others).sorted_by(delay => Int(delay.course))
    == moved.sorted_by(delay => Int(delay.course))
  expect (chain.first()?.course == found.dropped)
    == required_courses(student.major).has(found.dropped)
  for at in 1..chain.size {
    expect prerequisites(chain[at].course).has(chain[at - 1].course)
  }
}
