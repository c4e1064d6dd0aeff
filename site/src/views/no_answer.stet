// Says what's missing or mistaken, when there's no answer to give.
import ../college/policy { term_limit }
import ../rules/load { credits_text }
import ../rules/question { Question }
import ../rules/student { Problem, Unknown }
import ../words { date_text }

pub view NoAnswer(question: Question) {
  problems = question.problems()
  unsettled = question.student.unsettled()

  <section class="panel no-answer" role="status">
    if not problems.is_empty() {
      <h2>"Something in your record doesn't add up"</h2>
      <p>
        "An answer that's based on it could mislead you. Edit your record or this term's courses."
      </p>
      <ul>
        for at, problem in problems key at { <li>{explain(problem, question)}</li> }
      </ul>
    } else if question.student.taking().is_empty() {
      <h2>"Start with this term's courses"</h2>
      <p>
        "Add every course that you're taking under question 1, including the one that you might drop."
      </p>
    } else if unsettled.is_empty() {
      <h2>"Which course might you drop?"</h2>
      <p>"When all of your courses are listed, choose one under question 2."</p>
    }
    if not unsettled.is_empty() {
      <h2>"The answer is waiting for {unsettled.size.with_noun("class", "classes")}"</h2>
      <p>"A guess could mislead you, so please answer under question 1."</p>
      <ul class="waiting">
        for course in unsettled {
          unknown = question.student.unknown_about(course) else continue
          <li><b>{course.title}</b> ": {what_to_ask(unknown)}"</li>
        }
      </ul>
    }
  </section>
}

table what_to_ask(unknown: Unknown) -> Str {
  :section => "are you taking it in person or online?"
  :consent => "it needs the instructor's consent. Are you already enrolled in it?"
}

fn explain(problem: Problem, question: Question) -> Text {
  (stay_ends, term) = (date_text(question.student.stay_ends), question.student.term.label())
  match problem {
    :stay_ends_before_term => "Your permitted stay ends on {stay_ends}, before {term} begins. Check that date. If it's right, see the International Office at once."
    :stay_ends_before_day(day) => "Your permitted stay ends on {stay_ends}, before the day that you'd start, {date_text(day)}. Check those dates. If they're right, see the International Office at once."
    :not_running(course) => "{course.title} doesn't run in {term}."
    :lacks_prerequisite(course, earlier) =>
      "{course.title} needs {earlier.title}, which isn't marked as passed."
    :over_limit(credits) => {
      "You'd have {credits_text(credits)} credits this term, and the limit is {credits_text(term_limit)}."
    }
  }
}
