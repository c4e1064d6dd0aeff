// The four questions.
import icons { Icon }
import widgets/combobox
import ../college/catalog { Course }
import ../college/policy { term_limit }
import ../rules/answer { answer }
import ../rules/exceptions { Exception }
import ../rules/load { Class, credits_text, total_credits }
import ../rules/student { Status }
import ../session
import ../words { joining_is_over, short_answer }
import ./course_search { is_found_by }
import ./start_day { StartDay }

pub view Questions() {
  <section>
    <h2><span class="number">"1"</span>"What are you taking this term?"</h2>
    <Classes key={session.person}/>
    <AddCourse key={session.person}/>
  </section>
  <fieldset>
    <legend><h2><span class="number">"2"</span>"Which one might you drop?"</h2></legend>
    for course in session.student.taking() { <DropChoice course={course}/> }
    if session.student.taking().is_empty() { <p class="muted">"Add your courses above first."</p> }
  </fieldset>
  <fieldset>
    <legend><h2><span class="number">"3"</span>"Does an exception apply?"</h2></legend>
    <ExceptionChoice grounds={none}/>
    for grounds in Exception.all { <ExceptionChoice grounds={grounds}/> }
  </fieldset>
  <section>
    <h2><span class="number">"4"</span>"When would you start?"</h2>
    <StartDay key={session.person}/>
  </section>
}

view Classes() {
  var turned_away: Course? = none

  fn turn_away(course: Course) {
    session.remove(course)
    @turned_away = course
  }

  <ul class="classes" tabindex="-1">
    for class in session.student.classes() key class.course {
      <ClassRow class={class} on.not_enrolled={turn_away(class.course)}/>
    }
  </ul>
  <div class="turned-away" role="status">
    if @turned_away is some(course) { <ToReplacements course={course}/> }
  </div>
}

// This goes once she has listed the course again, or ticked it as a replacement.
view ToReplacements(course: Course) {
  if session.student.is_taking(course) or session.asked.added.has(course) { return }

  <p>
    "{course.title} is off your list. "
    if session.asked.is_too_late_to_join() {
      {joining_is_over(session.student.term)}
    } else {
      "To see what joining a course would do, tick it under "
      if session.answer is none {
        "Possible replacements, which come with your answer."
      } else {
        <a href="#replacements">"Possible replacements"</a> "."
      }
    }
  </p>
}

view ClassRow(class: Class, on.not_enrolled) {
  live course = class.course
  live unknown = session.student.unknown_about(@course)

  <li class.unsettled={@unknown is not none}>
    <span class="name">
      {@course.title} <small>"{@course.code} · {credits_text(@course.credits)} cr"</small>
      if @unknown == :section { <small class="ask">"In person or online?"</small> }
    </span>
    if @course.sections == :either {
      <div class="sections" role="radiogroup" aria-label="Your section of {@course.title}">
        <SectionChoice course={@course} status={:in_person} label="In person"/>
        <SectionChoice course={@course} status={:online} label="Online"/>
      </div>
    } else {
      <small class="fixed">
        if class.is_online { "Online" } else { "In person" }
        if session.student.admitted_to().has(@course) { ", enrolled" }
      </small>
    }
    <button
      class="ghost icon small"
      aria-label="Remove {@course.title}"
      on.click={session.remove(@course)}
    >
      <Icon name={icons.x}/>
    </button>
    if @unknown == :consent {
      <div class="enrolled">
        <p class="ask">"It needs the instructor's consent. Are you already enrolled in it?"</p>
        <button
          class="small"
          aria-label="Yes, I'm enrolled in {@course.title}"
          on.click={session.enroll(@course, :admitted)}
        >
          "Yes, I'm enrolled"
        </button>
        <button
          class="small"
          aria-label="No, I'm not enrolled in {@course.title}"
          on.click={on.not_enrolled()}
        >
          "No, I'm not"
        </button>
      </div>
    }
  </li>
}

view SectionChoice(course: Course, status: Status, label: Str) {
  <label>
    <input
      type="radio"
      name="section-{course.name}"
      aria-label="{course.title} is {label.lower_ascii()}"
      checked={session.student.courses.get(course) == status}
      on.change={session.enroll(course, status)}
    />
    {label}
  </label>
}

view AddCourse() {
  var typed = ""
  live room = term_limit - total_credits(session.student.taking())
  live matches = Course.all.filter(course => {
    session.student.can_join(course) and is_found_by(course, @typed)
  })

  <combobox.Combobox
    aria-label="Add a course"
    placeholder="Add a course…"
    text={@typed}
    options={@matches}
    disabled={@matches.filter(course => course.credits > @room)}
    mode={:auto_highlight}
    no_options="No such course is open to you this term. Check your record's passed courses."
    on.input={@typed = value}
    on.pick={
      session.enroll(value, :listed)
      @typed = ""
    }
  >
    view row(course) {
      "{course.label()} · {credits_text(course.credits)} cr"
      if course.credits > @room { " (over the {credits_text(term_limit)}-credit limit)" }
    }
  </combobox.Combobox>
}

// Beside each course is the answer that she'd get by choosing it.
view DropChoice(course: Course) {
  live preview = answer(session.asked.about(course))

  <label class="choice drop">
    <input
      type="radio"
      name="dropped"
      aria-label="Drop {course.title}"
      aria-describedby="preview-{course.name}"
      checked={session.asked.dropped == course}
      on.change={session.drop(course)}
    />
    <span class="name">{course.title}</span>
    if @preview is some(found) {
      <span id="preview-{course.name}" class="pill" data-verdict={found.verdict}>
        {short_answer(found)}
      </span>
    }
  </label>
}

view ExceptionChoice(grounds: Exception?) {
  (title, detail) = match grounds {
    none => ("None of these", "")
    some(:medical) => ("Illness or injury", "A doctor advises you to take fewer courses.")
    some(:first_term) => ("First-term difficulty", "English or the way of teaching is new to you.")
    some(:final_term) => ("Final term", "You need only a few more credits to graduate.")
  }

  <label class="choice">
    <input
      type="radio"
      name="exception"
      aria-label={title}
      checked={session.asked.exception == grounds}
      on.change={session.claim_exception(grounds)}
    />
    <span class="name">
      {title} if not detail.is_empty() { <small>{detail}</small> }
    </span>
  </label>
}
