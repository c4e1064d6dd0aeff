// The form for a student's record. Nothing changes until it's saved.
import time
import widgets/combobox { MultiSelect, Option }
import widgets/dialog
import ../college/calendar { Season, Term }
import ../college/catalog { Course }
import ../college/majors { Major, required_courses }
import ../people { Person }
import ../rules/student { OtherCredits, Status, Student, Year }
import ../session
import ./course_search { is_found_by }

// What the form holds. A field that's blank or invalid is none.
data Draft {
  major: Major,
  season: Season,
  year: Year?,
  is_first_term: Bool,
  stay_ends: time.Date?,
  other_credits: OtherCredits?,
  passed: List<Course>,
}

fn draft_of(first: Student?) -> Draft {
  term = first?.term else term_today()
  Draft {
    major: first?.major else :computer_science,
    season: term.season,
    year: Year.of(term.year),
    is_first_term: first?.is_first_term else false,
    stay_ends: first?.stay_ends,
    other_credits: first?.other_credits else 0,
    passed: first?.passed() else [],
  }
}

// The order in which she ticked her passes doesn't matter.
fn Draft.is_like(self, other: Draft) -> Bool {
  Set.of(@passed) == Set.of(other.passed) and Draft { ..self, passed: other.passed } == other
}

// `first` is the record to start from, and is none for a new one.
pub view RecordForm(person: Person, first: Student?, on.save: Student, on.close) {
  var opened = draft_of(first)
  var draft = @opened
  live heading = if person == :you { "Your record" } else { "{person.label}'s record" }

  // A date field has no value until it's complete, so only her keys show that she has begun one.
  var has_typed_in_date = false
  live is_changed = not @draft.is_like(@opened) or (@has_typed_in_date and @draft.stay_ends is none)

  // The browser won't send the form while a required field is blank or invalid.
  fn save() {
    on.save(Student {
      major: @draft.major,
      term: Term { year: @draft.year else return, season: @draft.season },
      is_first_term: @draft.is_first_term,
      stay_ends: @draft.stay_ends else return,
      other_credits: @draft.other_credits else return,
      courses: Map.of(@draft.passed, course => (course, Status.passed)),
    })
  }

  action escape() {
    skip if running

    if not @is_changed { return on.close() }
    is_discarded = await dialog.confirm(
      "Discard your changes?",
      detail: "What you changed in this form hasn't been saved.",
      accept: "Discard",
      decline: "Keep editing",
      is_destructive: true,
    )

    if is_discarded { await on.close() }
  }

  <dialog.AlertDialog class="record-form" aria-label={@heading} on.close={escape()}>
    <form on.submit={save()}>
      <h2>{@heading}</h2>
      <div class="fields">
        <label>
          "Major"
          <select value={edit @draft.major}>
            for choice in Major.all { <option value={choice.name}>{choice.label}</option> }
          </select>
        </label>
        <label>
          "This term"
          <select value={edit @draft.season}>
            for choice in [Season.spring, :fall] {
              <option value={choice.name}>{choice.label}</option>
            }
          </select>
        </label>
        <label>"Year" <input inputmode="numeric" required value={edit @draft.year}/></label>
        <label>
          "Last day of your permitted stay"
          <input
            type="date"
            required
            value={edit @draft.stay_ends}
            on.keydown={if event.key.to_int() is not none { @has_typed_in_date = true }}
          />
        </label>
        <label class="wide">
          "Credits earned outside this catalog"
          <input inputmode="decimal" required value={edit @draft.other_credits}/>
        </label>
      </div>
      <label>
        <input type="checkbox" checked={edit @draft.is_first_term}/>
        "This is my first term at the college"
      </label>
      <PassedCourses required={required_courses(@draft.major)} passed={edit @draft.passed}/>
      <footer>
        <button type="button" on.click={on.close()}>"Cancel"</button>
        <button class="primary">"Save record"</button>
      </footer>
    </form>
  </dialog.AlertDialog>
}

fn term_today() -> Term {
  today = session.local_today()
  Term { year: today.year, season: if today.month <= 5 { :spring } else { :fall } }
}

view PassedCourses(required: [Course], edit passed: List<Course>) {
  var typed = ""
  live others = Course.all.filter(course => not required.has(course))

  fn set_passed(course: Course, is_passed: Bool) {
    @passed.retain(other => other != course)
    if is_passed { @passed.push(course) }
  }

  fn set_others(chosen: [Option]) {
    @passed.retain(course => required.has(course))
    @passed.append(chosen.filter_map(option => Course.from_name(option.value)))
  }

  <fieldset>
    <legend>"Required courses that you've passed"</legend>
    <div class="ticks">
      for course in Course.all.filter(each => required.has(each)) {
        <label>
          <input
            type="checkbox"
            checked={@passed.has(course)}
            on.change={set_passed(course, checked)}
          />
          {course.label()}
        </label>
      }
    </div>
  </fieldset>

  // The search passes Enter on to the form when it has nothing to pick.
  <div
    class="other-courses"
    on.keydown={if event.key == "Enter" and event.in_text_field { event.prevent_default() }}
  >
    <label for="other-courses">"Other catalog courses that you've passed"</label>
    <MultiSelect
      id="other-courses"
      chosen={@passed.filter(course => @others.has(course)).map(option_for)}
      options={@others.filter(course => is_found_by(course, @typed)).map(option_for)}
      on.search={@typed = value}
      on.change={set_others(value)}
    />
  </div>
}

fn option_for(course: Course) -> Option { Option { value: course.name, label: course.label() } }
