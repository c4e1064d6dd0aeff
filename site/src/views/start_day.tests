import test_tabs { BrowserTab, css, open_tab, wait }
import ../page_helpers {
  click_each, day_field, is_for, leave_field, open_after, open_on, start_clock_at, stored_text,
  type_keys, verdict,
}
import ../people { first_question }

with test_tabs

test "the examples ignore the clock, and go back to their first days on Reset" {
  set_time_limit(120s)
  start_clock_at("2027-11-20T12:00:00Z")
  tab = open_tab("/")
  for (name, field, day) in [
    ("Mei", "2027-03-01", "1 March 2027"),
    ("Amara", "2027-10-04", "4 October 2027"),
    ("Sofia", "2027-03-01", "1 March 2027"),
    ("Noor", "2027-03-01", "1 March 2027"),
  ] {
    tab.click(name)
    expect is_for(tab, day) and tab.value(day_field) == field
    tab.type(day_field, "2026-02-03")
    expect is_for(tab, "3 February 2026") and tab.count(css(".passed")) == 0
    tab.click("Reset")
    expect is_for(tab, day) and tab.value(day_field) == field
  }
}

test "each student's day is saved, and outlasts her other edits" {
  set_time_limit(120s)
  (other, tab) = (open_tab("/"), open_tab("/"))
  tab.type(day_field, "2027-03-09")
  click_each(tab, ["Try it", "Drop World Art", "Remove World Art", "Drop Databases", "Edit record"])

  tab.type("Year", "2028")
  click_each(tab, ["Save record", "Reset", "Undo", "Sofia"])
  expect is_for(tab, "1 March 2027")
  tab.click("Mei")
  tab.reload()
  expect is_for(tab, "9 March 2027") and other.value(day_field) == "2027-03-09"

  other.type(day_field, "2027-03-10")
  expect is_for(tab, "10 March 2027") and tab.value(day_field) == "2027-03-10"
}

test "a blank or unfinished date changes nothing" {
  tab = open_tab("/")
  tab.type(day_field, "2027-03-09")
  leave_field(tab)
  saved = stored_text(tab)
  tab.type(day_field, each("", "0002-03-09", "0202-03-09"))
  expect is_for(tab, "9 March 2027") and stored_text(tab) == saved
  tab.focus("Edit record")
  expect tab.value(day_field) == "2027-03-09"
}

test "her own record is for the day that she picked, until that has passed" {
  tab = open_on(first_question(:sofia))
  expect is_for(tab, "1 March 2027")
  tab.type(day_field, "2027-04-10")
  tab.reload()
  expect is_for(tab, "10 April 2027") and tab.count(css(".passed")) == 0
  tab.close()

  wait(24h * 42)
  later = open_tab("/")
  expect is_for(later, "12 April 2027") and later.value(day_field) == "2027-04-12"
  expect later.has_text(css(".time-left"), "with 4 days left")
  later.type(day_field, "2027-04-05")
  expect is_for(later, "12 April 2027")
  expect later.texts(css(".passed")) == ["5 April 2027 has passed, so your day is today."]
  later.focus("Edit record")
  expect later.value(day_field) == "2027-04-12"
}

test "her own record keeps up with her device's local date, with no reload" {
  set_time_limit(120s)

  // Each of these is 23:50 on 16 April there.
  (zone, moment) = each(
    ("UTC", "2027-04-16T23:50:00Z"),
    ("America/Los_Angeles", "2027-04-17T06:50:00Z"),
    ("Asia/Kathmandu", "2027-04-16T18:05:00Z"),
  )

  start_clock_at(moment)
  tab = open_on(first_question(:sofia), zone: zone)
  wait(9m)
  expect is_for(tab, "16 April 2027")
  wait(1m)
  expect is_for(tab, "17 April 2027") and tab.value(day_field) == "2027-04-17"
  tab.click("Sofia")
  expect is_for(tab, "1 March 2027")
}

test "taking up a suggestion doesn't save today as a day that she picked" {
  start_clock_at("2027-03-09T23:59:00Z")
  tab = open_on(first_question(:mei))
  tab.click("Try it")
  wait(1m)
  expect is_for(tab, "10 March 2027") and tab.count(css(".passed")) == 0
}

test "she can type a later day a key at a time, though it goes by one that has passed" {
  start_clock_at("2027-04-12T12:00:00Z")
  tab = open_on(first_question(:sofia))
  tab.type(day_field, "2027-04-14")
  type_keys(tab, day_field, "04152027")
  expect is_for(tab, "15 April 2027") and tab.value(day_field) == "2027-04-15"
}

test "she can rub out part of a date, and then finish it or leave it" {
  tab = open_tab("/")
  tab.focus(day_field)
  for key in ["right", "backspace"] { tab.press(key) }
  expect is_for(tab, "1 March 2027") and tab.value(day_field) == ""
  if each(true, false) {
    for key in "182".chars { tab.press("{key}") }
    expect is_for(tab, "1 March 2027") and tab.value(day_field) == "0002-03-18"
    for key in "026".chars { tab.press("{key}") }
    expect is_for(tab, "18 March 2026")
  } else {
    tab.focus("Edit record")
    expect is_for(tab, "1 March 2027") and tab.value(day_field) == "2027-03-01"
  }
}

test "a date that doesn't exist, or isn't finished, leaves Sofia's day and her no as they were" {
  set_time_limit(120s)
  tab = open_after(["Sofia"])
  tab.type(day_field, "2027-04-20")
  type_keys(tab, day_field, each("04312027", "0301202"))
  leave_field(tab)
  expect is_for(tab, "20 April 2027") and verdict(tab) == "No"
  expect tab.value(day_field) == "2027-04-20"
  expect tab.texts(css(".not-taken"))
    == ["Your date wasn't taken, as it wasn't a complete, real date. It's still 20 April 2027."]
  tab.reload()
  expect is_for(tab, "20 April 2027")

  type_keys(tab, day_field, "04032027")
  leave_field(tab)
  expect is_for(tab, "3 April 2027") and verdict(tab) == "Yes"
  expect tab.has_text(css(".time-left"), "with 13 days left") and tab.count(css(".not-taken")) == 0
}

test "a date that isn't taken doesn't save today as a day that she picked" {
  start_clock_at("2027-04-12T23:59:00Z")
  tab = open_on(first_question(:sofia))
  for text in ["2027-04-15", ""] { tab.type(day_field, text) }
  leave_field(tab)
  expect is_for(tab, "12 April 2027") and tab.is_visible(css(".not-taken"))
  wait(1m)
  expect is_for(tab, "13 April 2027") and tab.count(css(".passed, .not-taken")) == 0
}

test "a date that isn't taken doesn't undo a day that another tab picked meanwhile" {
  (tab, other) = (open_tab("/"), open_tab("/"))
  tab.type(day_field, "2027-03-09")
  other.type(day_field, "2027-03-10")
  tab.type(day_field, "")
  leave_field(tab)
  expect is_for(tab, "10 March 2027") and is_for(other, "10 March 2027")
}

fn shows_day_field(tab: BrowserTab, height: Int) -> Bool {
  (field, bar) = (tab.bounding_box(day_field), tab.bounding_box(css(".top")))
  questions = tab.bounding_box(css(".questions"))
  field.y >= max(bar.y + bar.height, questions.y)
    and field.y + field.height <= min(F64(height), questions.y + questions.height)
}

test "Change brings the field for her day into sight, with the focus in it" {
  (width, height) = each((1360, 768), (320, 640))
  tab = open_tab("/")
  tab.resize(width, height)
  expect not shows_day_field(tab, height)
  tab.click("Change")
  expect tab.is_focused(day_field) and shows_day_field(tab, height)
}

test "the printout says which day it's for, without Change" {
  tab = open_tab("/")
  tab.type(day_field, "2027-03-09")
  expect tab.is_visible("Change")
  tab.set_printing(true)
  expect is_for(tab, "9 March 2027") and not tab.is_visible("Change")
}
