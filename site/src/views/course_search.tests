// The two searches for a course: one for this term's classes, and one for her passes.
import test_tabs { BrowserTab, css, open_tab }

with test_tabs

const add_a_course = "Add a course"
const passed_courses = "Other catalog courses that you've passed"

fn open_search(field: Str) -> BrowserTab {
  tab = open_tab("/")
  tab.click("Noor")
  if field == passed_courses { tab.click("Edit record") }
  tab
}

fn offers(tab: BrowserTab, field: Str, typed: Str) -> List<Text> {
  tab.type(field, typed)
  tab.texts(css("[role=option]")).map(text => Text(text.cut_text(" · ").0))
}

test "a stray or missing space doesn't hide Psychology from Noor" {
  field = each(add_a_course, passed_courses)
  tab = open_search(field)
  for typed in ["Psychology ", "PSYC101", "psyc  101"] {
    expect offers(tab, field, typed) == ["PSYC 101 Psychology"]
  }
}

test "Enter in a search for a pass that finds nothing leaves the form open, and saves nothing" {
  tab = open_search(passed_courses)
  before = tab.stored(:local, "can-i-drop")
  expect offers(tab, passed_courses, "zzz").is_empty()
  tab.press("enter")
  expect tab.count(css("dialog")) == 1 and tab.stored(:local, "can-i-drop") == before
}
