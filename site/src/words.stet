// Small pieces of English that several views use.
import time
import ./college/calendar { Term }
import ./college/catalog { Course }
import ./rules/answer { Answer }
import ./rules/deadlines { Deadline }

const months = [
  "January", "February", "March", "April", "May", "June", "July", "August", "September", "October",
  "November", "December",
]

// The month is spelled out, since 5/6 means different days in different countries.
pub fn date_text(date: time.Date) -> Text { "{day_and_month(date)} {date.year}" }

pub fn day_and_month(date: time.Date) -> Text { "{date.day} {months[date.month - 1]}" }

pub fn capitalized(words: Str) -> Text { "{words[..1].upper_ascii()}{words[1..]}" }

pub fn and_list(items: [Text]) -> Text {
  if items.size < 2 { return items.join("") }
  "{items[..items.size - 1].join(", ")} and {items[items.size - 1]}"
}

pub fn titles(courses: [Course]) -> Text { and_list(courses.map(course => Text(course.title))) }

pub fn when_it_runs(course: Course) -> Text { "Runs in {course.runs.label.lower_ascii()}." }

pub table deadline_name(deadline: Deadline) -> Str {
  :to_join     => "last day to join a late start"
  :to_drop     => "last day to drop"
  :end_of_term => "last day of term"
  :end_of_stay => "last day of your stay"
}

pub fn joining_is_over(term: Term) -> Text {
  "The {deadline_name(:to_join)} was {date_text(term.last_day_to_join())}."
}

// What she has to do herself for the answer to hold.
pub fn conditions(answer: Answer) -> List<Text> {
  replacements = answer.question.replacements()
  var steps = List<Text>()
  if not replacements.is_empty() { steps.push("add {titles(replacements)}") }
  if answer.plan.summer() is some(summer) { steps.push("study in {summer.term.label()}") }
  steps
}

pub fn short_answer(answer: Answer) -> Str {
  match answer.verdict {
    :yes => if conditions(answer).is_empty() { "Yes" } else { "Yes, if…" }
    :only_if_approved => "Ask first"
    :no => "No"
  }
}

expect and_list([]) == "" and and_list(["a"]) == "a" and and_list(["a", "b", "c"]) == "a, b and c"
