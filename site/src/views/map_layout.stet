// Works out where everything goes on the map of terms, in columns and rows.
import ../college/calendar { Term }
import ../college/catalog { Course, prerequisites }
import ../rules/answer { Answer }
import ../rules/plan { Plan, PlannedTerm }
import ../rules/ripple { ripple }

// `planned` is none in a term that only the other plan has. Its electives go in `electives_row`.
pub data Column { term: Term, planned: PlannedTerm?, electives_row: Int, is_last: Bool }

pub type Role = chained | delayed | ordinary

pub data Card { key course: Course, column: Int, row: Int, role: Role }

// `within_stay` is the number of columns whose terms end within her stay.
pub data Layout { columns: List<Column>, cards: List<Card>, rows: Int, within_stay: Int }

// Both plans get the same columns and rows, so that only the cards move between one and the other.
pub fn layout(answer: Answer, kept: Plan, is_dropped: Bool) -> Layout {
  student = answer.question.student
  with_course = terms_if_kept(answer, kept)
  without_course = terms_if_dropped(answer)
  both = with_course + copy without_course
  var terms = List<Term>()
  for planned in both {
    if not terms.has(planned.term) { terms.push(planned.term) }
  }

  terms.sort_by(term => term.number())

  spread = ripple(answer.dropped, kept, answer.plan)
  chained = [answer.dropped] + spread.chain.map(delay => delay.course)
  delayed = spread.others.map(delay => delay.course)
  shown = if is_dropped { without_course } else { with_course }

  Layout {
    columns: terms.map(term => column(term, shown, chained)),
    cards: cards(shown, terms, chained, delayed),
    rows: both.map(planned => rows_used(planned, chained)).max() else 1,
    within_stay: terms.count(term => term.last_day() <= student.stay_ends),
  }
}

pub fn terms_if_kept(answer: Answer, kept: Plan) -> List<PlannedTerm> {
  from_this_term(answer.question.student.taking(), kept)
}

pub fn terms_if_dropped(answer: Answer) -> List<PlannedTerm> {
  from_this_term(answer.question.courses_after(), answer.plan)
}

fn from_this_term(taking: [Course], plan: Plan) -> List<PlannedTerm> {
  [PlannedTerm { term: plan.start.term, courses: taking, electives: 0 }] + plan.terms
}

fn column(term: Term, shown: [PlannedTerm], chained: [Course]) -> Column {
  planned = copy shown.first_where(each => each.term == term)
  electives_row = if planned is some(found) { rows_used(found, chained) - 1 } else { 0 }
  Column { term, planned, electives_row, is_last: shown.last()?.term == term }
}

fn rows_used(planned: PlannedTerm, chained: [Course]) -> Int {
  unchained = planned.courses.count(course => not chained.has(course))
  1 + unchained + (if planned.electives > 0 { 1 } else { 0 })
}

// The top row is kept for the chain that starts at the dropped course. The cards are listed in the
// catalog's order, which is the same in both plans.
fn cards(shown: [PlannedTerm], terms: [Term], chained: [Course], delayed: [Course]) -> List<Card> {
  var placed = List<Card>()
  for planned in shown {
    at = terms.find(planned.term) else panic("every planned term has a column")
    var row = 0
    for course in planned.courses {
      if chained.has(course) {
        placed.push(Card { course, column: at, row: 0, role: :chained })
      } else {
        row += 1
        role: Role = if delayed.has(course) { :delayed } else { :ordinary }
        placed.push(Card { course, column: at, row, role })
      }
    }
  }

  placed.sorted_by(card => Int(card.course))
}

// A line from a prerequisite to a course that needs it.
pub data Link { from: Card, to: Card }

pub fn Layout.links(self) -> List<Link> {
  @cards.flat_map(to => {
    @cards.filter(from => prerequisites(to.course).has(from.course)).map(from => Link { from, to })
  })
}
