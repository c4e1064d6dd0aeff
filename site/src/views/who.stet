// Says whose question this is, and switches to another student.
import ../people { Person }
import ../rules/load { credits_text }
import ../session
import ../words { date_text }

pub view Who() {
  <section class="who" aria-label="Student">
    <div class="people" role="group" aria-label="Whose question to show">
      for person in Person.all {
        <button
          class="plain"
          aria-label={person.label}
          aria-pressed={session.person == person}
          on.click={session.show(person)}
        >
          <b>{person.label}</b>
          <small>{person.situation}</small>
        </button>
      }
    </div>
    <p class="record">
      <b>"{session.student.major.label}, {session.student.term.label()}"</b>
      <small>
        "{credits_text(session.student.earned())} credits earned · "
        "may stay until {date_text(session.student.stay_ends)}"
      </small>
    </p>
  </section>
}
