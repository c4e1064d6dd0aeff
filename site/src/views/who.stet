// Says whose question this is, and switches to another student.
import icons { Icon }
import ../people { Person }
import ../rules/load { credits_text }
import ../rules/student { Amendment, Student }
import ../session
import ../words { date_text }
import ./record_form { RecordForm }

// Whose record the form has, and how it was when the form opened.
data Editing { person: Person, opened: Student? }

pub view Who() {
  var editing: Editing? = none

  fn choose(person: Person) {
    if person == :you and not session.has_own_record {
      @editing = Editing { person, opened: none }
    } else {
      session.show(person)
    }
  }

  fn edit_record() {
    @editing = Editing { person: session.person, opened: session.student }
  }

  <section class="who" aria-label="Student" tabindex="-1">
    if session.has_unreadable_text { <Unreadable/> }
    <div class="people screen-only" role="group" aria-label="Whose question to show">
      <span class="lead">"Answer for"</span>
      for person in Person.all {
        <button
          class="plain"
          aria-label={person.label}
          aria-pressed={session.person == person}
          on.click={choose(person)}
        >
          <b>{person.label}</b>
          <small>{person.situation}</small>
        </button>
      }
    </div>
    <div class="details" tabindex="-1">
      <p class="record">
        <b>"{session.student.major.label}, {session.student.term.label()}"</b>
        <small>
          "{credits_text(session.student.earned())} credits earned · "
          "may stay until {date_text(session.student.stay_ends)}"
        </small>
      </p>
      <button class="screen-only" on.click={edit_record()}>
        <Icon name={icons.pencil}/>"Edit record"
      </button>
      // The key makes each student's a different button, so a double click can't reach the next.
      <button class="ghost screen-only" key={session.person} on.click={session.start_over()}>
        if session.person == :you { "Erase" } else { "Reset" }
      </button>
    </div>
  </section>
  if @editing is some(editing) {
    <RecordForm
      person={editing.person}
      first={editing.opened}
      on.save={
        session.save_record(editing.person, Amendment { opened: editing.opened, entered: value })
        @editing = none
      }
      on.close={@editing = none}
    />
  }
}

view Unreadable() {
  <div class="unreadable alert warning screen-only" role="alert">
    <p>
      <b>"Your saved entries couldn't be read."</b>
      " They aren't used here, but this browser has a copy, which may mention an illness or other private details."
    </p>
    <button on.click={session.remove_unreadable_text()}>"Remove the unreadable copy"</button>
  </div>
}
