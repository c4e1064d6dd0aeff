// The courses that she could add in place of the dropped one, and a summer that could help.
import ../college/catalog { Course, late_start }
import ../college/policy { full_time, term_limit }
import ../rules/answer { Answer, fits_stay }
import ../rules/keeping { Keeping }
import ../rules/load { credits_text, load_of }
import ../rules/plan { PlannedTerm }
import ../rules/question { Question }
import ../rules/summer { soonest_plan }
import ../session
import ../words { and_list, joining_is_over }

pub view Replacements(answer: Answer, keeping: Keeping) {
  live has_time_to_make_up = keeping.graduation_if_dropped is :later
    or not fits_stay(answer.plan, answer.question.student.stay_ends)

  <section class="panel replacements screen-only" id="replacements">
    <h2>"Possible replacements"</h2>
    <p>
      "These courses start in the middle of the term. "
      if answer.question.is_too_late_to_join() {
        {joining_is_over(answer.question.student.term)}
      } else {
        "Tick any of them, and the whole answer follows."
      }
    </p>
    <div class="options">
      for course in answer.question.late_starts() {
        <LateStart course={course} question={answer.question}/>
      }
    </div>
    if @has_time_to_make_up or answer.plan.summer() is not none { <Summer answer={answer}/> }
  </section>
}

view LateStart(course: Course, question: Question) {
  live is_added = question.added.has(course)
  live with_it = question.with_replacement(course, true)
  live has_room = @with_it.problems().is_empty()

  <label class="option">
    <input
      type="checkbox"
      aria-label="Add {course.title}"
      aria-describedby="effect-{course.name}"
      checked={@is_added}
      disabled={question.is_too_late_to_join() or not @has_room}
      on.change={session.set_replacement(course, checked)}
    />
    <span id="effect-{course.name}">
      <b>{course.title}</b>
      <small>"{course.code} · {credits_text(course.credits)} cr · {course.sections.label}"</small>
      if question.is_too_late_to_join() {
        <small class="effect">
          if @is_added { "Lapsed, so it doesn't count" } else { "Too late to join" }
        </small>
      } else if @has_room {
        <Effect with_it={@with_it} without_it={question.with_replacement(course, false)}/>
      } else {
        <small class="effect">"Over the {credits_text(term_limit)}-credit limit"</small>
      }
      if late_start(course) == :by_consent {
        <small class="consent">"Needs the instructor's consent"</small>
      }
    </span>
  </label>
}

view Effect(with_it: Question, without_it: Question) {
  counted = load_of(with_it.classes_after()).counted

  if counted == load_of(without_it.classes_after()).counted {
    <small class="effect">"Over the online cap, so it doesn't count"</small>
  } else if with_it.is_surely_full_time() {
    <small class="effect enough">"Brings you to {credits_text(counted)}: full time"</small>
  } else if counted >= full_time {
    <small class="effect">"Brings you to {credits_text(counted)}, with consent"</small>
  } else {
    <small class="effect">"Brings you to {credits_text(counted)}: still short"</small>
  }
}

view Summer(answer: Answer) {
  live sooner = soonest_plan(answer.plan.start, true)

  if @sooner.summer() is some(summer) {
    <label class="option summer">
      <input
        type="checkbox"
        aria-label="Study in {summer.term.label()}"
        checked={answer.question.allows_summer}
        on.change={session.allow_summer(checked)}
      />
      <span>
        <b>"Study in {summer.term.label()}"</b>
        <small class="effect">
          "Take {summer_load(summer)} in the summer, and graduate in {@sooner.last_term().label()}"
          if answer.question.awaiting_consent().is_empty() { "." } else { ", with consent." }
        </small>
      </span>
    </label>
  } else {
    <p class="summer muted">
      "A summer session wouldn't bring graduation any sooner if you drop it."
    </p>
  }
}

fn summer_load(summer: PlannedTerm) -> Text {
  var parts = summer.courses.map(course => Text(course.title))
  if summer.electives > 0 {
    parts.push("{credits_text(summer.electives)} cr of electives")
  }

  and_list(parts)
}
