// This term's credits, drawn against the full-time line.
import ../college/catalog { Course, Credits }
import ../college/policy { full_time, half_time, online_cap, term_limit }
import ../rules/answer { Answer }
import ../rules/load { Load, credits_text, load_of }

pub view ThisTerm(answer: Answer) {
  student = answer.question.student
  after = load_of(answer.classes)

  <section class="panel this-term">
    <h2>"This term" <small>{student.term.label()}</small></h2>
    <p>{count_text(after)} " " {enrollment_text(answer, after.counted)}</p>
    <div class="bars">
      <Bar label="Keep it" load={load_of(student.classes())} marked={[answer.dropped]}/>
      <Bar
        label="Drop it"
        load={after}
        marked={answer.question.replacements()}
        unsure={answer.question.awaiting_consent()}
      />
      <div class="minimum" style.left="{percent(full_time)}%">
        <span>"Full time: {credits_text(full_time)}"</span>
      </div>
    </div>
    <p class="legend" aria-hidden="true">"Pale blue is online. Stripes are over the online cap."</p>
  </section>
}

fn count_text(load: Load) -> Text {
  (enrolled, counted) = (credits_text(load.enrolled), credits_text(load.counted))
  if load.counted == load.enrolled { return "Your credits would add up to {enrolled}." }
  "Your credits would add up to {enrolled}, but only {credits_text(online_cap)} of the online ones count toward full time. That leaves {counted}."
}

fn enrollment_text(answer: Answer, counted: Credits) -> Text {
  short = "You'd be {credits_text(full_time - counted)} short"
  match answer.enrollment {
    :enough if not answer.question.is_surely_full_time() =>
      "That's enough only if you get the consent that you need."
    :enough => "That's enough, with no exception needed."
    :may_ask(_) if answer.is_too_late() => "{short}, which needs an approved exception."
    :may_ask(grounds) if answer.question.sent_on(:reduced_load(grounds)) is not none =>
      "{short}. You've asked for an exception, but you don't have one until it's approved."
    :may_ask(_) =>
      "{short}. You can ask for an exception, but you don't have one until it's approved."
    :barred(:no_exception) => "{short}."
    :barred(:not_first_term) => "{short}, and this isn't your first term."
    :barred(:under_half_time) => {
      "{short}, and a first-term exception still needs {credits_text(half_time)} credits that count."
    }
    :barred(:not_final_term) => "{short}, and this wouldn't be your final term."
    :barred(:nothing_in_person) => "{short}, and a final-term exception needs a class in person."
  }
}

// The whole width is the most that a term can hold.
fn percent(credits: Credits) -> F64 { F64(credits.units) * 100.0 / F64(term_limit.units) }

// Only the credits that count are solid, and they come first, so the solid part crosses the line
// just when she's full time.
view Bar(label: Str, load: Load, marked: [Course], unsure: [Course] = []) {
  <div class="bar">
    <p>{label} <b>{credits_text(load.counted)}</b></p>
    <ul aria-label={label}>
      for share in load.shares key share.class.course {
        if share.counted == 0 { continue }
        <li
          class="counted"
          class.online={share.class.is_online}
          class.marked={marked.has(share.class.course)}
          class.unsure={unsure.has(share.class.course)}
          style.width="{percent(share.counted)}%"
          data-tip={share.class.course.label()}
        >
          <b>{share.class.course.title}</b>
          <small>
            {credits_text(share.counted)} if share.class.is_online { <i>" online"</i> }
            if unsure.has(share.class.course) { <i>" if approved"</i> }
          </small>
        </li>
      }
      for share in load.shares key share.class.course {
        excess = share.class.course.credits - share.counted
        if excess == 0 { continue }
        <li class="excess" style.width="{percent(excess)}%" data-tip={share.class.course.label()}>
          <b>{share.class.course.title}</b>
          <small>{credits_text(excess)} <i>" over cap"</i></small>
        </li>
      }
    </ul>
  </div>
}
