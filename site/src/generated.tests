// Gives the page generated questions, and checks that what it says is what the rules answered.
import test_tabs { BrowserTab, css }
import time
import ./approval_words { approval_name }
import ./college/calendar { Term }
import ./college/catalog { Course, Credits }
import ./helpers { answer_to, some_question, with_some_marks }
import ./page_helpers {
  click_each, day_sent_field, figures, headline, is_for, leave_field, open_on, saved_question,
  step_days, steps, tick_for,
}
import ./rules/answer { Answer, answer }
import ./rules/approvals { Approval, Request }
import ./rules/keeping { if_kept }
import ./rules/load { credits_text }
import ./rules/plan { replan, slot_for }
import ./rules/question { Question }
import ./rules/student { OtherCredits, Student }
import ./words { date_text }

with test_tabs

// Opens the page on a question, and returns the answer that it should show.
fn open_question(question: Question) -> (BrowserTab, Answer) {
  (open_on(question, who: :mei), answer_to(question))
}

// Half of them have sent some requests.
fn maybe_marked(seed: u32) -> Question {
  if seed % 2 == 0 { some_question(seed) } else { with_some_marks(some_question(seed), seed) }
}

test "the verdict, the figures and the steps are the answer's" (seed: u32) {
  set_time_limit(120s)
  (tab, found) = open_question(maybe_marked(seed))
  student = found.question.student
  graduation = found.plan.last_term().last_day()
  overstays = graduation > student.stay_ends
  online = found.classes.sum(class => if class.is_online { class.course.credits.units } else { 0 })
  counted = found.classes.sum(class => class.course.credits.units) - max(online - 30, 0)

  expect headline(tab).starts_with("Yes") == (found.verdict is :yes)
  expect headline(tab).contains("as things stand") == (found.verdict is :no)
  expect tab.has_text(css(".because"), "after your permitted stay") == overstays

  expect figures(tab)[0] == "{credits_text(Credits.units(counted))} of 12 needed"
  expect figures(tab)[1] == date_text(graduation)
  expect figures(tab)[2].ends_with("short") == overstays

  // The requests come first, unless she has to see the office now. A no never tells her to drop it.
  var titles = steps(tab)
  if counted_if_kept(student) < 120 {
    expect titles.remove(0) == "See the International Office now"
  }

  requests = tab.texts(css(".next-steps li:not(.aside):has(.pill) h3"))
  expect requests.size == if found.day > found.last_start { 0 } else { found.approvals.size }
  expect titles.any(step => step.starts_with("Drop") or step.starts_with("Swap"))
    == (found.verdict is not :no)
  if found.verdict is not :no { expect titles[..requests.size] == requests }
  expect_dates(tab, found)
}

fn expected_text(approval: Approval, sent: time.Date) -> Text {
  date_text(approval.expected_by(sent) else panic("out of range"))
}

fn expect_dates(tab: BrowserTab, found: Answer) {
  (last_start, due) = (date_text(found.last_start), date_text(found.due))
  expect is_for(tab, date_text(found.day))
  expect tab.has_text(css(".verdict"), "day to start was {last_start}.") == found.is_too_late()
  left = time.days_between(found.day, found.last_start)
  expect tab.has_text(css(".verdict"), "day to start is {last_start}, with {left} day")
    == (found.verdict is not :no)

  // Once she's too late, only what she has sent has a day or is waiting for approval.
  waiting = found.approvals.filter(approval => {
    not found.is_too_late() or found.question.sent_on(approval) is not none
  })

  var days = waiting.map(approval => match found.question.sent_on(approval) {
    some(day) => "Sent on {date_text(day)}, answer expected by {expected_text(approval, day)}"
    none => "Ask by {date_text(found.ask_by(approval) else panic("it wasn't sent"))}"
  })

  if found.verdict is not :no { days.push("Form due {due}") }
  expect step_days(tab) == days
  expect tab.has_text(css("blockquote"), "{due}.")
  expect tab.has_text(css("blockquote"), "late drop") == found.approvals.has(:late_drop)
  expect tab.texts(css(".timeline b")).has(last_start)

  for approval in found.approvals {
    sent = found.question.sent_on(approval) else continue
    expect tab.has_text(css("blockquote"), "On {date_text(sent)}, I sent my request")
    expect tab.texts(css(".timeline b")).has(expected_text(approval, sent))
  }

  expect tab.texts(css(".next-steps .pill")) == waiting.map(_ => Text("Not approved yet"))
}

type DaysAgo = Int where -2 <= it <= 60

test "whatever the verdict, she can say whether and when she sent each request that it rests on" (
  seed: u32,
  days_ago: DaysAgo,
) {
  set_time_limit(120s)
  question = some_question(seed)
  found = answer_to(question)
  if found.approvals.is_empty() { return }

  tab = open_on(question, who: :mei)
  expect tab.count(css(".next-steps [type=checkbox]")) == found.approvals.size
  approval = found.approvals[Int(seed) % found.approvals.size]
  tick = tick_for(approval_name(approval))
  tab.click(tick)
  day = found.day.plus_days(-days_ago) else panic("out of range")
  tab.type(day_sent_field(approval_name(approval)), "{day}")
  leave_field(tab)

  // A day after hers is refused.
  sent = if days_ago < 0 { found.day } else { day }
  marks = saved_question(tab, :mei).sent
  expect marks.size == 1 and marks.get(Request { dropped: found.dropped, approval }) == sent
  expect tab.is_visible(css(".not-taken")) == (days_ago < 0)

  click_each(tab, [tick, "Mark as not sent"])
  expect saved_question(tab, :mei).sent.size == 0
}

// Her credits are counted here in tenths, straight from her record.
fn counted_if_kept(student: Student) -> Int {
  var in_person = 0, online = 0
  for course, status in student.courses {
    if status == :passed { continue }
    if status == :online or course == :geog_140 {
      online += course.credits.units
    } else {
      in_person += course.credits.units
    }
  }

  in_person + min(online, 30)
}

test "each part of an answer says that she's under full time already, just when she is" (
  seed: u32,
) {
  set_time_limit(120s)
  (tab, found) = open_question(some_question(seed))
  counted = counted_if_kept(found.question.student)
  (is_under, figure) = (counted < 120, credits_text(Credits.units(counted)))

  expect tab.has_text(css(".verdict"), "under full time already: only {figure} of") == is_under
  expect tab.has_text(css(".verdict"), "Keeping {found.dropped.title} doesn't fix") == is_under
  expect tab.has_text(css(".next-steps ol"), "See the International Office now") == is_under
  expect tab.has_text(css("blockquote"), "even with this course, only {figure} of") == is_under

  // No sentence anywhere takes her to be full time now.
  sentences = tab.screen().replace("\n", ".").split('.').list()
  about_full_time = sentences.filter(text => text.replace("-", " ").contains("full time"))
  expect not is_under or not about_full_time.any(text => {
    ["still be", "stay full", "remain"].any(words => text.contains(words))
  })
}

test "what she's told about keeping the course agrees with trying each summer" (seed: u32) {
  set_time_limit(120s)
  (tab, found) = open_question(some_question(seed))
  student = found.question.student
  start = student.standing_after(student.taking())
  shown = if_kept(found).plan.last_term().last_day()

  var soonest = shown, told = List<Text>()
  for year in 2027..=shown.year {
    day = replan(start, Term { year, season: :summer }).last_term().last_day()
    if day >= soonest { continue }
    soonest = day
    fit = if day <= student.stay_ends { ", within your stay" } else { "" }
    told = [
      "Keeping {found.dropped.title} with Summer {year} graduates you on {date_text(day)}{fit}.",
    ]
  }

  is_too_short = soonest > student.stay_ends
  expect tab.has_text(css(".later-terms"), "Even if you keep") == is_too_short
  expect tab.has_text(css(".next-steps"), "even if you keep")
    == (is_too_short and found.is_too_late())
  expect tab.texts(css(".verdict .sooner")) == told
}

test "the map and the table have each course of the plan in its term" (seed: u32) {
  set_time_limit(120s)
  (tab, found) = open_question(some_question(seed))
  terms = [(found.plan.start.term, found.classes.map(class => class.course))]
    + found.plan.terms.map(planned => (planned.term, planned.courses))
  expect tab.count(css("button.course")) == terms.sum(((_, courses)) => courses.size)
  for (term, courses) in terms {
    for course in courses { expect tab.is_visible("{course.title}, {term.label()}") }
  }

  tab.click("Table")
  expect tab.texts(css("tbody td:nth-child(1)")) == terms.map(((term, _)) => term.label())
  expect tab.texts(css("tbody td:nth-child(2)")).map(cell => cell.replace(" (if approved)", ""))
    == terms.map(((_, courses)) => courses.map(course => course.label()).join(", "))
}

test "nothing shows a consent as given while she's waiting for it" (seed: u32) {
  set_time_limit(120s)
  (tab, found) = open_question(maybe_marked(seed))
  unsure = found.question.awaiting_consent()
  is_sure = found.question.is_surely_full_time()
  is_under = counted_if_kept(found.question.student) < 120
  reason = tab.texts(css(".because"))[0]
  expect reason.contains("You'd still be a full-time student.") == (is_sure and not is_under)
  expect reason.contains("You'd become a full-time student.") == (is_sure and is_under)
  expect tab.has_text(css(".this-term > p"), "with no exception needed") == is_sure
  expect tab.is_visible(css(".proviso")) == not unsure.is_empty()
  for course in [Course.cs_295, :res_299] {
    expect tab.texts(css(".premise")).any(text => text.contains(course.title))
      == found.question.student.is_taking(course)
  }

  expect tab.count(css(".bar .unsure")) == unsure.size
  expect tab.texts(css("button.course small")).count(note => note == "if approved") == unsure.size

  tab.click("Table")
  for course in Course.all.filter(each => found.question.courses_after().has(each)) {
    expect tab.has_text(css("tbody"), "{course.label()} (if approved)") == unsure.has(course)
    expect tab.has_text(css("blockquote"), "consent to join {course.label()}") == unsure.has(course)
  }
}

// She needs every credit of her plan, some of which wait for consent, and has no day to spare.
fn resting_on_consent(seed: u32) -> Question? {
  var question = some_question(seed)
  question.added = [:res_299]
  if question.is_too_late_to_join() { question.day = question.student.term.last_day_to_join() }
  found = try answer(question)
  if question.awaiting_consent().is_empty() { return none }

  room = found.plan.terms.sum(planned => slot_for(planned.term).limit)
  spare = found.plan.start.credits + room - 120
  question.student.other_credits = try OtherCredits.of(question.student.other_credits - spare)
  question.student.stay_ends = found.plan.last_term().last_day()
  question
}

test "a graduation that a refusal would delay is never given without the consent" (seed: u32) {
  set_time_limit(120s)
  question = resting_on_consent(seed) else return
  (tab, found) = open_question(question)
  refused = answer_to(Question { ..question, added: [] })

  // A summer can make up the credits.
  if refused.plan.last_term() == found.plan.last_term() { return }

  // The verdict's first sentence is about this term, so a consent that's named there won't do.
  (_, about_graduation) = tab.texts(css(".because"))[0].cut('.')
  others =
    tab.texts(css(".verdict .proviso, .later-terms > p:first-of-type, .option.summer, blockquote"))
  for text in [Text(about_graduation else "")] + others { expect text.contains("consent") }
}
