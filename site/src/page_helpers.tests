// What the page's tests share: ways to open the page, to act on it and to read it back.
import json
import tasks
import test_tabs { BrowserTab, css, open_blank_tab, open_tab }
import time
import ./people { Person }
import ./rules/question { Question }
import ./saved { Saved }

// Opening the page

// Sets the device's clock, which otherwise starts on 1 March 2027. No tab may have been opened yet.
pub fn start_clock_at(moment: Str) {
  _ = tasks.sleep((time.parse(moment) else panic("not a moment")) - Clock.now())
}

// Opens the page on the examples as they come, and clicks these in turn.
pub fn open_after(controls: [Str]) -> BrowserTab {
  tab = open_tab("/")
  click_each(tab, controls)
  tab
}

// Opens the page with these questions saved, and shows the last one.
pub fn open_with(
  questions: [(Person, Question)],
  browser: Str = "tab",
  zone: Str = "UTC",
) -> BrowserTab {
  var saved = Saved()
  for (who, question) in questions { _ = saved.restore(who, question) }
  tab = open_blank_tab(browser: browser)
  tab.set_time_zone(zone)
  store_text(tab, json.encode(saved))
  tab.visit("/")
  tab
}

// Opens the page with this as someone's question. Only an example's can be for a day that's past.
pub fn open_on(question: Question, who: Person = :you, zone: Str = "UTC") -> BrowserTab {
  open_with([(who, question)], zone: zone)
}

// What's saved

// This isn't taken from session.stet, so that a new key there, which would lose what she has saved,
// fails the tests.
const storage_key = "can-i-drop"

pub fn stored_text(tab: BrowserTab) -> Text? { tab.stored(:local, storage_key) }

// The page takes this as another tab's save, which it misses unless it's heard.
pub fn store_text(tab: BrowserTab, text: Str?, is_heard: Bool = true) {
  tab.store(:local, storage_key, text, is_heard: is_heard)
}

pub fn saved_question(tab: BrowserTab, who: Person) -> Question {
  text = stored_text(tab) else panic("nothing was saved")
  (json.try_decode<Saved>(text) else panic("it can't be read")).question_of(who)
}

// Acting on the page

pub const day_field = "When would you start?"
pub const stay_field = "Last day of your permitted stay"
pub const credits_field = "Credits earned outside this catalog"
pub const passes_field = "Other catalog courses that you've passed"
pub const class_field = "Add a course"

// `request` is its name on the page, such as "an extension".
pub fn tick_for(request: Str) -> Text { "I've sent this request for {request}" }

pub fn day_sent_field(request: Str) -> Text { "Day sent, for {request}" }

pub fn click_each(tab: BrowserTab, controls: [Str]) {
  for control in controls { tab.click(control) }
}

// The pointer stays where it is, so the second click goes to whatever the first has put there.
pub fn double_click_in_place(tab: BrowserTab, control: Str) {
  box = tab.bounding_box(control)
  tab.point_at(control, box.width / 2.0, box.height / 2.0)
  tab.double_click(control)
}

pub fn leave_field(tab: BrowserTab) { tab.focus("Edit record") }

// Enters a date field afresh and types a key at a time, which starts at its month.
pub fn type_keys(tab: BrowserTab, field: Str, keys: Str) {
  leave_field(tab)
  tab.focus(field)
  for key in keys.chars { tab.press("{key}") }
}

pub fn list_class(tab: BrowserTab, course: Str) {
  tab.type(class_field, course)
  tab.press("enter")
}

pub fn type_in_record(tab: BrowserTab, field: Str, text: Str) {
  tab.click("Edit record")
  tab.type(field, text)
  tab.click("Save record")
}

pub fn toggle_in_record(tab: BrowserTab, checkbox: Str) {
  click_each(tab, ["Edit record", checkbox, "Save record"])
}

pub fn end_stay(tab: BrowserTab, day: Str) { type_in_record(tab, stay_field, day) }

// Saves a blank form with only the field that it needs.
pub fn enter_own_record(tab: BrowserTab, stay_ends: Str) {
  tab.click("You")
  tab.type(stay_field, stay_ends)
  tab.click("Save record")
}

// Reading the page

// This is empty if there's no such element.
fn only_text(tab: BrowserTab, selector: Str) -> Text {
  texts = tab.texts(css(selector))
  if texts.size > 1 { panic("more than one element matches") }
  texts.join("")
}

// A verdict, a preview or a message.
pub const any_answer = ".verdict, .pill, blockquote"

pub fn verdict(tab: BrowserTab) -> Text { only_text(tab, ".stamp") }

// Moves her day, and returns the verdict for it.
pub fn verdict_on(tab: BrowserTab, day: Str) -> Text {
  tab.type(day_field, day)
  verdict(tab)
}

pub fn headline(tab: BrowserTab) -> Text { only_text(tab, ".verdict h2") }

pub fn is_for(tab: BrowserTab, day: Str) -> Bool {
  only_text(tab, ".verdict .day") == "This answer is for {day}."
}

// What a too-late no says that she missed.
pub fn missed(tab: BrowserTab) -> Text { only_text(tab, ".verdict .missed") }

// Her credits that count, her graduation day, and how that fits her stay.
pub fn figures(tab: BrowserTab) -> List<Text> { tab.texts(css(".verdict .figure")) }

// The titles of the numbered steps.
pub fn steps(tab: BrowserTab) -> List<Text> { tab.texts(css(".next-steps li:not(.aside) h3")) }

// Those, and the titles of any requests that are listed only to be ticked.
pub fn steps_and_asides(tab: BrowserTab) -> List<Text> { tab.texts(css(".next-steps li h3")) }

// The titles of the requests that are shown as not approved yet.
pub fn unapproved(tab: BrowserTab) -> List<Text> { tab.texts(css(".next-steps li:has(.pill) h3")) }

// The titles of the requests that have a tick.
pub fn tickable(tab: BrowserTab) -> List<Text> {
  tab.texts(css(".next-steps li:has([type=checkbox]) h3"))
}

// The days that her requests show.
pub fn request_days(tab: BrowserTab) -> List<Text> {
  tab.texts(css(".next-steps li:has(.pill) .when"))
}

// Those, and the day that her form is due.
pub fn step_days(tab: BrowserTab) -> List<Text> { tab.texts(css(".next-steps .when")) }

// Her time left, and then the day of each step that has one.
pub fn time_left_and_step_days(tab: BrowserTab) -> List<Text> {
  tab.texts(css(".verdict .time-left, .next-steps .when"))
}
