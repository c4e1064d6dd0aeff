// Looks for the smallest change that would turn the answer into a yes.
import ../college/catalog { Course, late_start }
import ./answer { Answer, answer }
import ./load { total_credits }
import ./question { Question }

// It tries to do without a summer first, and adds as few courses as it can.
pub fn way_to_yes(question: Question) -> Answer? {
  claim if result is some(found) {
    found.verdict is :yes
      and found.question.dropped == question.dropped
      and identical(found.question.student, question.student)
  }

  // Taking up the suggestion leaves her with just the question that has this answer.
  claim if result is some(found) { identical(question.adopting(found.question), found.question) }

  // No replacement is suggested after the last day to join.
  claim if result is some(found) and question.is_too_late_to_join() {
    found.question.added.is_empty()
  }

  open = question.late_starts().filter(course => late_start(course) == :open)
  choices: List<List<Course>> = if question.is_too_late_to_join() {
    [[]]
  } else {
    subsets(open).sorted_by(courses => (courses.size, total_credits(courses)))
  }

  for allows_summer in [false, true] {
    for added in choices {
      changed = Question { ..copy question, added, allows_summer }

      // Counting credits is much quicker than planning, and rules out most choices.
      if changed.is_surely_full_time()
          and answer(changed) is some(found)
          and found.verdict is :yes {
        return found
      }
    }
  }

  none
}

fn subsets(courses: [Course]) -> List<List<Course>> {
  first = courses.first() else return [[]]
  others = subsets(courses[1..])
  others.map(rest => [first] + rest) + others
}
