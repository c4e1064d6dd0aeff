// The college's rules and its catalog, for her to check the answer against.
import fields
import icons { Icon }
import time
import extra/data_table { DataTable }
import widgets/dialog
import widgets/tabs
import ../college/calendar { Season, Term }
import ../college/catalog { Course, Credits, late_start, prerequisites }
import ../college/majors { required_courses }
import ../college/policy {
  consent_wait, degree_credits, extension_wait, full_time, half_time, late_drop_wait, online_cap,
  reduced_load_wait, summer_limit, term_limit,
}
import ../rules/load { credits_text }
import ../rules/student { Student }
import ../session
import ../words { day_and_month, titles }

table Chapter | label: Str {
  rules       | "Rules"
  courses     | "Catalog"
}

pub view Handbook(on.close) {
  var chapter = Chapter.rules

  <dialog.Dialog class="handbook" aria-label="Alderwick College's handbook" on.close={on.close()}>
    <header>
      <h2>"Alderwick College"</h2>
      <button class="ghost icon" aria-label="Close" on.click={on.close()}>
        <Icon name={icons.x}/>
      </button>
    </header>
    <tabs.Tabs
      id="handbook"
      aria-label="Chapters"
      items={Chapter.all}
      selected={@chapter}
      on.select={@chapter = value}
    >
      view label(choice) { {choice.label} }
    </tabs.Tabs>
    <tabs.Panel id="handbook">
      match @chapter {
        :rules => <Rules/>
        :courses => <Catalog/>
      }
    </tabs.Panel>
  </dialog.Dialog>
}

view Rules() {
  <dl>
    <Rule name="Full time">
      "You need {credits_text(full_time)} credits that count in every spring and fall. "
      "At most {credits_text(online_cap)} online credits count toward that, though all of them count toward your degree."
    </Rule>
    <Rule name="Limits">
      "A spring or fall holds at most {credits_text(term_limit)} credits. "
      "Summer is optional, has no minimum and holds at most {credits_text(summer_limit)}. "
      "A plan here uses one summer at most, and only if you choose it."
    </Rule>
    <Rule name="Graduating">
      "You need {credits_text(degree_credits)} credits, with every course that your major requires. "
      "Prerequisites must be passed in an earlier term. Electives of any size run in person in every term."
    </Rule>
    <Rule name="Your stay">
      "You graduate on your last term's last day: {term_end(:spring)}, {term_end(:summer)} or {term_end(:fall)}. "
      "If that's after your permitted stay ends, you need an extension."
    </Rule>
    <Rule name="Reduced loads">
      "Illness or injury can allow any load. "
      "First-term difficulty can allow as few as {credits_text(half_time)} credits that count, in your first term only. "
      "A final term can be any size if it finishes your degree and has a class in person."
    </Rule>
    <Rule name="Approvals">
      "The International Office approves reduced loads and extensions. Some late-start courses need the instructor's consent. "
      "You need each approval in writing before you drop anything, and this page never assumes that you have one."
    </Rule>
    <Rule name="Deadlines">
      "The last day to join a late start is {each_year(term => term.last_day_to_join())}. "
      "The last day to drop is {each_year(term => term.last_day_to_drop())}. "
      "The day itself is in time. Your form is due on the last day to join if it adds a replacement, and otherwise on the last day to drop."
    </Rule>
    <Rule name="Waits">
      "Consent takes {consent_wait} calendar days, a reduced load {reduced_load_wait}, an extension {extension_wait} and a late drop {late_drop_wait}. "
      "Requests run side by side. Each has to be back by the day that your form is due, and an extension by the last day of your stay too."
    </Rule>
    <Rule name="Late drops">
      "If you'd be too late, are ill or injured, and add no replacement, you may ask the Dean for a late drop. "
      "Your form is then due on the term's last day."
    </Rule>
  </dl>
}

view Rule(name: Str, children: view()) {
  <div><dt>{name}</dt><dd>children()</dd></div>
}

fn term_end(season: Season) -> Text { day_and_month(Term { year: 2027, season }.last_day()) }

fn each_year(deadline: fn(Term) -> time.Date) -> Text {
  spring = deadline(Term { year: 2027, season: :spring })
  fall = deadline(Term { year: 2027, season: :fall })
  "{day_and_month(spring)} in spring and {day_and_month(fall)} in fall"
}

data Entry {
  course: Text,
  credits: Credits,
  runs: Text,
  sections: Text,
  needs: Text,
  standing: Text,
}

Entry is fields.Fields

const columns = [
  data_table.column("course", "Course"),
  data_table.column("credits", "Credits", numeric: true),
  data_table.column("runs", "Runs", filter: true),
  data_table.column("sections", "Sections"),
  data_table.column("needs", "Prerequisites", sortable: false),
  data_table.column("standing", "For you", filter: true),
]

view Catalog() {
  live entries = Course.all.map(course => entry_for(course, session.student))
  live table = data_table.table(@entries, entry => entry.course, columns)

  <div class="wrapping"><DataTable table={@table} label="Catalog"/></div>
}

fn entry_for(course: Course, student: Student) -> Entry {
  Entry {
    course: course.label(),
    credits: course.credits,
    runs: course.runs.label,
    sections: match late_start(course) {
      none => course.sections.label
      some(:open) => "{course.sections.label}, late start"
      some(:by_consent) => "{course.sections.label}, late start by consent"
    },
    needs: titles(prerequisites(course)),
    standing: match student.courses.get(course) {
      some(:passed) => "Passed"
      some(_) => "Taking now"
      none if required_courses(student.major).has(course) => "Required"
      none => "Elective"
    },
  }
}
