import test_tabs { BrowserTab, css, open_tab }
import ../page_helpers { open_after }

with test_tabs

fn center_of(tab: BrowserTab, selector: Str, text: Str) -> F64 {
  box = tab.bounding_box(css(selector, text: text))
  box.x + box.width / 2.0
}

fn is_under(tab: BrowserTab, title: Str, term: Str) -> Bool {
  (center_of(tab, "button.course b", title) - center_of(tab, ".term h3", term)).abs() < 2.0
}

test "each card sits under its term, and the stay ends between the right two" {
  tab = open_tab("/")
  expect is_under(tab, "Algorithms", "Spring 2028") and is_under(tab, "Networks", "Spring 2028")
  expect is_under(tab, "Capstone II", "Spring 2030")

  line = tab.bounding_box(css(".beyond")).x
  expect center_of(tab, ".term h3", "Spring 2029") < line < center_of(tab, ".term h3", "Fall 2029")
}

test "the map switches between the two plans" {
  tab = open_tab("/")
  expect tab.texts(css(".term:has(.graduate) h3")) == ["Spring 2030"]
  expect tab.texts(css(".total")) == ["9 of 12 count"] + List.filled(6, Text("12 credits"))
  expect tab.texts(css(".electives small")) == ["2 cr", "5 cr", "6 cr", "8 cr", "9 cr", "9 cr"]

  // She has 61.5 credits after this term, and the other four terms make up the 58.5 that remain.
  tab.click("If you keep it")
  expect tab.texts(css(".term:has(.graduate) h3")) == ["Spring 2029"]
  expect tab.texts(css(".total"))
    == ["13 of 16 count", "15 credits", "15 credits", "14.5 credits", "14 credits"]
  expect tab.is_visible("Algorithms, Spring 2027") and tab.count(css(".gap")) == 0
}

test "choosing a card traces its prerequisites and what it leads to, until it's chosen again" {
  tab = open_after(["Algorithms, Spring 2028"])
  expect tab.texts(css(".caption")) == [
    "CS 240 Algorithms. Runs in spring and summer. Needs Data Structures and Discrete Math. Leads to Language Design and Machine Learning.",
  ]
  expect tab.texts(css("button.course:not(.faded) b"))
    == ["Algorithms", "Language Design", "Machine Learning"]
  tab.click("Algorithms, Spring 2028")
  expect tab.count(css(".faded")) == 0
}

test "a traced course that leaves the map doesn't leave the rest faded" {
  tab = open_after(["World Art, Spring 2027", "Remove World Art"])
  expect tab.count(css(".faded")) == 0
}

test "a line runs from each prerequisite's card to the next one's" {
  tab = open_tab("/")
  expect tab.texts(css(".beyond")) == ["Stay ends 31 May 2029"]
  expect tab.count(css(".map > svg path:not(.wait)")) == 4

  tab.click("Networks, Spring 2028")
  from = tab.bounding_box("Operating Systems, Fall 2027")
  to = tab.bounding_box("Networks, Spring 2028")
  expect (tab.bounding_box(css(".map > svg path")).x - (from.x + from.width)).abs() < 3.0
  expect from.x < to.x

  // Linear Algebra is two columns to the left of Machine Learning, and one row below it.
  tab.click("Linear Algebra, Fall 2027")
  expect tab.attribute(css(".map > svg path"), "d") == "M 1.94 2.5 C 2.5 2.5 2.5 1.5 3.06 1.5"
}
