import ../helpers { answer_to, some_question }
import ../rules/keeping { if_kept }

test "no card hides another, and the line falls after the last term within her stay" (
  seed: u32,
  is_dropped: Bool,
) {
  question = some_question(seed)
  student = question.student
  found = answer_to(question)
  map = layout(found, if_kept(found).plan, is_dropped)

  var places = map.cards.map(card => (card.column, card.row))
  if is_dropped { places.push((0, 0)) }  // This is the gap that the dropped course leaves.
  for at, column in map.columns {
    if column.planned is some(planned) and planned.electives > 0 {
      places.push((at, column.electives_row))
    }

    expect (at < map.within_stay) == (column.term.last_day() <= student.stay_ends)
  }

  expect Set.of(places).size == places.size
  expect places.all(((_, row)) => row < map.rows)
}
