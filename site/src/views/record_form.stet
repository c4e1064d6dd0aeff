// The form for a student's record. Nothing changes until it's saved.
import locale
import text_search
import time
import widgets/combobox { MultiSelect, Option }
import widgets/dialog
import ../college/calendar { Season, Term }
import ../college/catalog { Course }
import ../college/majors { Major, required_courses }
import ../rules/student { OtherCredits, Status, Student, Year }

// `first` is the record to start from, and is none for a new one.
pub view RecordForm(first: Student?, on.save: Student, on.close) {
  var major = first?.major else Major.computer_science
  var season = (first?.term else term_today()).season
  var year = Year.of((first?.term else term_today()).year)
  var is_first_term = first?.is_first_term else false
  var stay_ends: time.Date? = first?.stay_ends
  var other_credits: OtherCredits? = first?.other_credits else 0
  var passed: List<Course> = first?.passed() else []

  // The browser won't send the form while a required field is blank or invalid.
  fn save() {
    on.save(Student {
      major: @major,
      term: Term { year: @year else return, season: @season },
      is_first_term: @is_first_term,
      stay_ends: @stay_ends else return,
      other_credits: @other_credits else return,
      courses: Map.of(@passed, course => (course, Status.passed)),
    })
  }

  <dialog.AlertDialog class="record-form" aria-label="Your record" on.close={on.close()}>
    <form on.submit={save()}>
      <h2>"Your record"</h2>
      <div class="fields">
        <label>
          "Major"
          <select value={edit @major}>
            for choice in Major.all { <option value={choice.name}>{choice.label}</option> }
          </select>
        </label>
        <label>
          "This term"
          <select value={edit @season}>
            for choice in [Season.spring, :fall] {
              <option value={choice.name}>{choice.label}</option>
            }
          </select>
        </label>
        <label>"Year" <input inputmode="numeric" required value={edit @year}/></label>
        <label>
          "Last day of your permitted stay" <input type="date" required value={edit @stay_ends}/>
        </label>
        <label class="wide">
          "Credits earned outside this catalog"
          <input inputmode="decimal" required value={edit @other_credits}/>
        </label>
      </div>
      <label>
        <input type="checkbox" checked={edit @is_first_term}/>"This is my first term at the college"
      </label>
      <PassedCourses required={required_courses(@major)} passed={edit @passed}/>
      <footer>
        <button type="button" on.click={on.close()}>"Cancel"</button>
        <button class="primary">"Save record"</button>
      </footer>
    </form>
  </dialog.AlertDialog>
}

fn term_today() -> Term {
  today = locale.local_date(Clock.now()) else panic("the device's clock is out of range")
  Term { year: today.year, season: if today.month <= 5 { :spring } else { :fall } }
}

view PassedCourses(required: [Course], edit passed: List<Course>) {
  var typed = ""
  live others = Course.all.filter(course => not required.has(course))

  fn set_passed(course: Course, is_passed: Bool) {
    @passed.retain(other => other != course)
    if is_passed { @passed.push(course) }
  }

  fn set_others(chosen: [Option]) {
    @passed.retain(course => required.has(course))
    @passed.append(chosen.filter_map(option => Course.from_name(option.value)))
  }

  <fieldset>
    <legend>"Required courses that you've passed"</legend>
    <div class="ticks">
      for course in Course.all.filter(each => required.has(each)) {
        <label>
          <input
            type="checkbox"
            checked={@passed.has(course)}
            on.change={set_passed(course, checked)}
          />
          {course.label()}
        </label>
      }
    </div>
  </fieldset>
  <div class="other-courses">
    <label for="other-courses">"Other catalog courses that you've passed"</label>
    <MultiSelect
      id="other-courses"
      chosen={@passed.filter(course => @others.has(course)).map(option_for)}
      options={@others
        .filter(course => text_search.contains(course.label(), @typed))
        .map(option_for)}
      on.search={@typed = value}
      on.change={set_others(value)}
    />
  </div>
}

fn option_for(course: Course) -> Option { Option { value: course.name, label: course.label() } }
