// The plan as a table, with a row for each term.
import fields
import time
import extra/data_table
import ../college/catalog { Course }
import ../rules/load { Load, credits_text }
import ../rules/plan { PlannedTerm }
import ../words { date_text }

data Row { term: Text, courses: Text, electives: Text, credits: Text, ends: Text }
Row is fields.Fields

// The terms are already in the only order that makes sense.
const columns = [
  data_table.column("term", "Term", sortable: false),
  data_table.column("courses", "Courses", sortable: false),
  data_table.column("electives", "Electives", sortable: false, numeric: true),
  data_table.column("credits", "Credits", sortable: false, numeric: true),
  data_table.column("ends", "Ends", sortable: false),
]

// `load` is this term's, which is the only one that can have online classes. `unsure` has the
// courses that wait for an instructor's consent.
pub view TermTable(terms: [PlannedTerm], load: Load, unsure: [Course], stay_ends: time.Date) {
  live rows = terms.map(planned => row_for(planned, unsure, stay_ends))
  live table = data_table.table(@rows, row => row.term, columns)

  <data_table.Table table={@table} label="Your plan, term by term" class="wrapping"/>
  if load.counted < load.enrolled {
    <p class="muted table-note">
      "Only {credits_text(load.counted)} of this term's credits count toward full time."
    </p>
  }
}

fn row_for(planned: PlannedTerm, unsure: [Course], stay_ends: time.Date) -> Row {
  last_day = planned.term.last_day()
  Row {
    term: planned.term.label(),
    courses: planned.courses
      .map(course => if unsure.has(course) {
        "{course.label()} (if approved)"
      } else {
        course.label()
      })
      .join(", "),
    electives: credits_text(planned.electives),
    credits: credits_text(planned.credits()),
    ends: if last_day > stay_ends {
      "{date_text(last_day)}, after your stay"
    } else {
      date_text(last_day)
    },
  }
}
