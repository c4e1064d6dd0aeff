// The map of terms, with a card for each course and a line where her stay ends.
import icons { Icon }
import ../college/catalog { Course, prerequisites }
import ../rules/answer { Answer }
import ../rules/load { Load, credits_text }
import ../rules/plan { Plan }
import ../words { date_text, titles, when_it_runs }
import ./map_layout { Card, Column, Link, layout }

// A card fills this much of its column's width, and the lines run in the gaps.
const card_width = 0.88

pub view TermMap(answer: Answer, kept: Plan, is_dropped: Bool, load: Load) {
  var chosen: Course? = none
  live map = layout(answer, kept, is_dropped)
  live traced = @map.cards.first_where(card => card.course == @chosen)?.course
  live links = @map.links().filter(link => is_drawn(link, @traced))

  <div class="scroller" tabindex="0" role="group" aria-label="Map of terms">
    <div class="map" style.--columns={@map.columns.size} style.--rows={@map.rows}>
      <div
        class="beyond"
        class.none={@map.within_stay == @map.columns.size}
        class.early={@map.within_stay < 2}
        style.--column={@map.within_stay}
      >
        <span>"Stay ends {date_text(answer.question.student.stay_ends)}"</span>
      </div>
      for at, column in @map.columns key column.term.number() {
        <TermColumn column={column} at={at} load={load}/>
      }
      <svg
        viewBox="0 0 {@map.columns.size} {@map.rows}"
        preserveAspectRatio="none"
        aria-hidden="true"
        key={is_dropped}
      >
        for link in @links key (link.from.course, link.to.course) { <path d={curve(link)}/> }
        if @traced is none
            and @map.cards.first_where(card => card.course == answer.dropped) is some(retake) {
          <path class="wait" d="M 0.5 0.5 H {retake.column}.5"/>
        }
      </svg>
      if is_dropped {
        <div class="course gap"><s>{answer.dropped.title}</s><small>"dropped"</small></div>
      }
      for card in @map.cards {
        is_linked = @links.any(link => link.from == card or link.to == card)
        <button
          class="plain course {card.role.name}"
          class.faded={@traced is not none and @traced != card.course and not is_linked}
          style.--column={card.column}
          style.--row={card.row}
          aria-label="{card.course.title}, {@map.columns[card.column].term.label()}"
          aria-pressed={@traced == card.course}
          on.click={@chosen = if @traced == card.course { none } else { card.course }}
        >
          <b>{card.course.title}</b>
          <small>{card_note(card.course, answer)}</small>
        </button>
      }
    </div>
  </div>
  <p class="caption" role="status">
    if @traced is some(course) {
      {describe(course, @links)}
    } else {
      "Choose a course to trace what it needs and what it leads to. Later terms are all in person."
    }
  </p>
}

view TermColumn(column: Column, at: Int, load: Load) {
  <div
    class="term"
    class.shaded={at % 2 == 0}
    class.unused={column.planned is none}
    style.--column={at}
  >
    <h3>{column.term.label()}</h3>
    if column.planned is some(planned) {
      <small class="total">
        if at == 0 and load.counted < load.enrolled {
          "{credits_text(load.counted)} of {credits_text(load.enrolled)} count"
        } else {
          "{credits_text(planned.credits())} credits"
        }
      </small>
    }
    if column.is_last {
      <b class="graduate"><Icon name={icons.graduation_cap}/>"Graduate"</b>
    }
  </div>
  if column.planned is some(planned) and planned.electives > 0 {
    <div class="course electives" style.--column={at} style.--row={column.electives_row}>
      "Electives"
      <small>"{credits_text(planned.electives)} cr"</small>
    </div>
  }
}

fn is_drawn(link: Link, traced: Course?) -> Bool {
  if traced is none {
    return link.from.role == :chained and link.to.role == :chained
  }

  link.from.course == traced or link.to.course == traced
}

// The picture's units are columns and rows.
fn curve(link: Link) -> Text {
  (x1, y1) = (F64(link.from.column) + 0.5 + card_width / 2.0, F64(link.from.row) + 0.5)
  (x2, y2) = (F64(link.to.column) + 0.5 - card_width / 2.0, F64(link.to.row) + 0.5)
  middle = (x1 + x2) / 2.0
  "M {x1} {y1} C {middle} {y1} {middle} {y2} {x2} {y2}"
}

fn card_note(course: Course, answer: Answer) -> Text {
  if answer.question.awaiting_consent().has(course) { return "if approved" }
  credits = credits_text(course.credits)
  match course.runs {
    :fall => "{credits} · fall only"
    :spring => "{credits} · spring only"
    else => "{credits} cr"
  }
}

fn describe(course: Course, links: [Link]) -> Text {
  needs = prerequisites(course)
  leads_to = links.filter(link => link.from.course == course).map(link => link.to.course)
  var text = "{course.label()}. {when_it_runs(course)}"
  if not needs.is_empty() { text.add(" Needs {titles(needs)}.") }
  if not leads_to.is_empty() { text.add(" Leads to {titles(leads_to)}.") }
  text
}
