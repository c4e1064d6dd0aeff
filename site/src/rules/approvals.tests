// Compares the deadlines with a plain model, which has the college's figures written out again.
import ../helpers { date, some_question, with_some_marks }
import ./answer { Verdict, answer }
import ./question { Question }

// Days here are day numbers.
data Outcome { verdict: Verdict, asks: List<(Approval, Int?)>, due: Int, last_start: Int }

fn day_in(question: Question, spring: Str, fall: Str) -> Int {
  term = question.student.term
  date("{term.year}-{if term.season == :spring { spring } else { fall }}").day_number()
}

// A request that she has sent by `day` has no ask-by day, if its answer can be back in time.
fn counted_back(
  question: Question,
  day: Int,
  needs: [Approval],
  due: Int,
) -> List<(Approval, Int?)> {
  needs.map(approval => {
    ask_by = match approval {
      :consent(_) => due - 3
      :reduced_load(_) => due - 10
      :extension(_) => min(due, question.student.stay_ends.day_number()) - 21
      :late_drop => due - 14
    }

    is_sent = question.sent.any((request, sent) => {
      request.dropped == question.dropped
        and request.approval == approval
        and sent.day_number() <= min(day, ask_by)
    })

    (approval, if is_sent { none } else { some(ask_by) })
  })
}

fn model(question: Question, day: Int) -> Outcome? {
  if day > question.student.stay_ends.day_number() { return none }

  // What she needs apart from time is what she'd be told on a day that's long before any deadline.
  last_to_join = day_in(question, "03-26", "10-29")
  added = if day <= last_to_join { copy question.added } else { [] }
  unmarked = Question { ..copy question, added: copy added, sent: Map() }
  early = try answer(Question { ..unmarked, day: date("2000-01-01") })

  var due = if added.is_empty() { day_in(question, "04-16", "11-19") } else { last_to_join }
  var asks = counted_back(question, day, early.approvals, due), verdict = early.verdict
  is_late = day > due or asks.any(((_, ask_by)) => ask_by is some(last) and day > last)
  if is_late and question.exception == :medical and added.is_empty() {
    due = day_in(question, "05-14", "12-17")
    asks = counted_back(question, day, [Approval.late_drop] + early.approvals, due)
    if verdict == :yes { verdict = :only_if_approved }
  }

  var last_start = due
  for (_, ask_by) in asks { last_start = min(last_start, ask_by else due) }
  if day > last_start { return Outcome { verdict: :no, asks: [], due, last_start } }
  Outcome { verdict, asks, due, last_start }
}

fn outcome(question: Question, day: Int) -> Outcome? {
  found = try answer(Question { ..copy question, day: time.Date.from_day_number(day) })
  Outcome {
    verdict: found.verdict,
    asks: found.requests()
      .map(approval => (approval, found.ask_by(approval).map(last => Int(last.day_number())))),
    due: found.due.day_number(),
    last_start: found.last_start.day_number(),
  }
}

// A third of them have a stay that ends among the deadlines.
fn with_any_stay(seed: u32) -> Question {
  var question = some_question(seed)
  last_to_join = day_in(question, "03-26", "10-29")
  if seed % 3 == 0 {
    question.student.stay_ends = time.Date.from_day_number(last_to_join - 10 + Int(seed) / 3 % 65)
  }

  question
}

test "the answer is the plain model's, on each side of every day that could change it" (seed: u32) {
  set_time_limit(120s)
  expect_model_at_edges(with_any_stay(seed))
}

test "so is the answer once she has sent some requests" (seed: u32) {
  set_time_limit(120s)
  expect_model_at_edges(with_some_marks(with_any_stay(seed), seed))
}

fn expect_model_at_edges(question: Question) {
  last_to_join = day_in(question, "03-26", "10-29")
  var edges: List<Int> = [last_to_join - 60, last_to_join, question.student.stay_ends.day_number()]
  for _, sent in question.sent { edges.push(sent.day_number() - 1) }
  var at = 0
  while at < edges.size {
    for day in [edges[at], edges[at] + 1] {
      expected = model(question, day)
      expect outcome(question, day) == expected
      if expected is some(known) {
        for edge in [known.last_start, known.due] {
          if not edges.has(edge) { edges.push(edge) }
        }
      }
    }

    at += 1
  }
}

test "the first and last days that can be picked are answered too" {
  var question = some_question(1)
  question.student.stay_ends = date("9999-12-31")
  for day in [date("1000-01-01"), date("9999-12-31")] {
    found = outcome(question, day.day_number())
    expect found is not none and found == model(question, day.day_number())
  }
}
