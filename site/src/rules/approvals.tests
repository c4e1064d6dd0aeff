// Compares the deadlines with a plain model, which has the college's figures written out again.
import ../helpers { date, some_question }
import ./answer { Verdict, answer }
import ./question { Question }

// Days here are day numbers.
data Outcome { verdict: Verdict, asks: List<(Approval, Int)>, due: Int, last_start: Int }

fn day_in(question: Question, spring: Str, fall: Str) -> Int {
  term = question.student.term
  date("{term.year}-{if term.season == :spring { spring } else { fall }}").day_number()
}

fn counted_back(needs: [Approval], due: Int, stay_ends: Int) -> List<(Approval, Int)> {
  needs.map(approval => match approval {
    :consent(_) => (approval, due - 3)
    :reduced_load(_) => (approval, due - 10)
    :extension(_) => (approval, min(due, stay_ends) - 21)
    :late_drop => (approval, due - 14)
  })
}

fn model(question: Question, day: Int) -> Outcome? {
  stay_ends: Int = question.student.stay_ends.day_number()
  if day > stay_ends { return none }

  // What she needs apart from time is what she'd be told on a day that's long before any deadline.
  last_to_join = day_in(question, "03-26", "10-29")
  added = if day <= last_to_join { copy question.added } else { [] }
  early = try answer(Question { ..copy question, added: copy added, day: date("2000-01-01") })

  var due = if added.is_empty() { day_in(question, "04-16", "11-19") } else { last_to_join }
  var asks = counted_back(early.approvals, due, stay_ends), verdict = early.verdict
  is_late = day > due or asks.any(((_, ask_by)) => day > ask_by)
  if is_late and question.exception == :medical and added.is_empty() {
    due = day_in(question, "05-14", "12-17")
    asks = counted_back([Approval.late_drop] + early.approvals, due, stay_ends)
    if verdict == :yes { verdict = :only_if_approved }
  }

  var last_start = due
  for (_, ask_by) in asks { last_start = min(last_start, ask_by) }
  if day > last_start { return Outcome { verdict: :no, asks: [], due, last_start } }
  Outcome { verdict, asks, due, last_start }
}

fn outcome(question: Question, day: Int) -> Outcome? {
  found = try answer(Question { ..copy question, day: time.Date.from_day_number(day) })
  Outcome {
    verdict: found.verdict,
    asks: found.requests().map(approval => (approval, Int(found.ask_by(approval).day_number()))),
    due: found.due.day_number(),
    last_start: found.last_start.day_number(),
  }
}

test "the answer is the plain model's, on each side of every day that could change it" (seed: u32) {
  set_time_limit(120s)
  var question = some_question(seed)
  last_to_join = day_in(question, "03-26", "10-29")

  // A third of them have a stay that ends among the deadlines.
  if seed % 3 == 0 {
    question.student.stay_ends = time.Date.from_day_number(last_to_join - 10 + Int(seed) / 3 % 65)
  }

  var edges: List<Int> = [last_to_join - 60, last_to_join, question.student.stay_ends.day_number()]
  var at = 0
  while at < edges.size {
    for day in [edges[at], edges[at] + 1] {
      expected = model(question, day)
      expect outcome(question, day) == expected
      if expected is some(known) {
        for edge in [known.last_start, known.due] {
          if not edges.has(edge) { edges.push(edge) }
        }
      }
    }

    at += 1
  }
}

test "the first and last days that can be picked are answered too" {
  var question = some_question(1)
  question.student.stay_ends = date("9999-12-31")
  for day in [date("1000-01-01"), date("9999-12-31")] {
    found = outcome(question, day.day_number())
    expect found is not none and found == model(question, day.day_number())
  }
}
