// Whatever keys she presses in a date field, the page ends up with a day that she meant.
import random
import test_tabs { BrowserTab, css, open_tab }
import time
import ../helpers { date }
import ../page_helpers {
  click_each, day_field, day_sent_field, is_for, leave_field, open_on, tick_for, type_keys,
}
import ../people { first_question }
import ../rules/question { Question }
import ../words { date_text }

with test_tabs

// Each of these passes through real dates. Some of the months and days don't go together.
fn some_keys(seed: u32) -> List<Text> {
  var rng = random.new(seed)
  month = ["02", "04", "09", "10", "11"][rng.below(5)]
  day = ["01", "09", "11", "29", "30", "31"][rng.below(6)]
  digits = "{month}{day}2027"[..2 + rng.below(7)]
  var keys = digits.chars.list().map(digit => "{digit}")
  for _ in 0..rng.below(3) {
    keys.push(["backspace", "left", "up", "down", "0"][rng.below(5)])
  }

  keys
}

// Returns the date that's in the field after her last edit, if it's a complete and real one.
fn press_in_field(tab: BrowserTab, field: Str, keys: [Text]) -> time.Date? {
  leave_field(tab)
  tab.focus(field)
  var text = ""
  for key in keys {
    tab.press(key)
    if key != "left" { text = tab.value(field) }
  }

  if text.starts_with("0") { none } else { time.Date.parse(text) }
}

type Exit = elsewhere | other_student | reload

fn leave_by(tab: BrowserTab, exit: Exit, student: Str) {
  match exit {
    :elsewhere => leave_field(tab)
    :other_student => click_each(tab, ["Noor", student])
    :reload => tab.reload()
  }
}

test "her day is the date that she left in its field, or else the one that she had on entering" (
  seed: u32,
  exit: Exit,
) {
  set_time_limit(120s)
  tab = open_tab("/")
  tab.type(day_field, "2027-04-20")
  left = press_in_field(tab, day_field, some_keys(seed))
  leave_by(tab, exit, "Mei")

  day = left else date("2027-04-20")
  if day > date("2029-05-31") {
    // A day after her stay gets no verdict.
    expect tab.has_text(css(".no-answer"), "the day that you'd start, {date_text(day)}.")
  } else {
    expect is_for(tab, date_text(day))
  }

  expect tab.value(day_field) == "{day}"
  if exit == :elsewhere { expect tab.is_visible(css(".not-taken")) == (left is none) }
}

// Her day is 10 November, so the days that she passes through change the verdict as she types.
test "a mark's day is the date that she left in its field, unless that's none or is too late" (
  seed: u32,
  exit: Exit,
) {
  set_time_limit(120s)
  (field, her_day) = (day_sent_field("a reduced load"), date("2027-11-10"))
  question = Question { ..first_question(:amara), exception: :first_term, day: her_day }
  tab = open_on(question, who: :amara)
  tab.click(tick_for("a reduced load"))
  left = press_in_field(tab, field, some_keys(seed))
  expect tab.is_focused(field)
  leave_by(tab, exit, "Amara")

  day = min(left else her_day, her_day)
  expect tab.has_text(css("blockquote"), "On {date_text(day)}, I sent my request")
  expect tab.value(field) == "{day}"
  if exit == :elsewhere { expect tab.is_visible(css(".not-taken")) == (left != day) }
}

test "a lone zero isn't taken as the first, though the browser fills that in as she moves on" {
  set_time_limit(120s)
  tab = open_tab("/")
  tab.type(day_field, "2027-04-20")
  type_keys(tab, day_field, each("0", "100"))
  for _ in 0..each(0, 2) { tab.press("tab") }
  leave_field(tab)
  expect tab.value(day_field) == "2027-04-20" and tab.is_visible(css(".not-taken"))
}
