// Says whose question this is, and switches to another student.
import icons { Icon }
import ../people { Person }
import ../rules/load { credits_text }
import ../session
import ../words { date_text }
import ./record_form { RecordForm }

pub view Who() {
  var editing: Person? = none

  fn choose(person: Person) {
    if person == :you and not session.has_own_record {
      @editing = person
    } else {
      session.show(person)
    }
  }

  <section class="who" aria-label="Student">
    <div class="people screen-only" role="group" aria-label="Whose question to show">
      <span class="lead">"Answer for"</span>
      for person in Person.all {
        <button
          class="plain"
          aria-label={person.label}
          aria-pressed={session.person == person}
          on.click={choose(person)}
        >
          <b>{person.label}</b>
          <small>{person.situation}</small>
        </button>
      }
    </div>
    <div class="details" tabindex="-1">
      <p class="record">
        <b>"{session.student.major.label}, {session.student.term.label()}"</b>
        <small>
          "{credits_text(session.student.earned())} credits earned · "
          "may stay until {date_text(session.student.stay_ends)}"
        </small>
      </p>
      <button class="screen-only" on.click={@editing = session.person}>
        <Icon name={icons.pencil}/>"Edit record"
      </button>
      // The key makes each student's a different button, so a double click can't reach the next.
      <button class="ghost screen-only" key={session.person} on.click={session.start_over()}>
        if session.person == :you { "Erase" } else { "Reset" }
      </button>
    </div>
  </section>
  if @editing is some(person) {
    <RecordForm
      first={if person == session.person { session.student } else { none }}
      on.save={
        session.save_record(person, value)
        @editing = none
      }
      on.close={@editing = none}
    />
  }
}
