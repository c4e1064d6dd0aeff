// The two searches for a course: one for this term's classes, and one for her passes.
import test_tabs { BrowserTab, css }
import ../page_helpers { class_field, open_after, passes_field, stored_text }

with test_tabs

fn open_search(field: Str) -> BrowserTab {
  tab = open_after(["Noor"])
  if field == passes_field { tab.click("Edit record") }
  tab
}

fn offers(tab: BrowserTab, field: Str, typed: Str) -> List<Text> {
  tab.type(field, typed)
  tab.texts(css("[role=option]")).map(text => Text(text.cut_text(" · ").0))
}

test "a stray or missing space doesn't hide Psychology from Noor" {
  field = each(class_field, passes_field)
  tab = open_search(field)
  for typed in ["Psychology ", "PSYC101", "psyc  101"] {
    expect offers(tab, field, typed) == ["PSYC 101 Psychology"]
  }
}

test "Enter in a search for a pass that finds nothing leaves the form open, and saves nothing" {
  tab = open_search(passes_field)
  before = stored_text(tab)
  expect offers(tab, passes_field, "zzz").is_empty()
  tab.press("enter")
  expect tab.count(css("dialog")) == 1 and stored_text(tab) == before
}

// The last two are a no-break space, and the one that Chinese and Japanese keyboards type.
const spaces: List<Text> = ["", " ", "  ", "\u{a0}", "\u{3000}"]

test "spaces make no difference to what either search finds" (
  course: Course,
  gaps: [u8; 8],
  is_for_passes: Bool,
) {
  set_time_limit(120s)
  field = if is_for_passes { passes_field } else { class_field }
  tab = open_search(field)
  as_written = offers(tab, field, course.label())

  var typed = ""
  for at, letter in course.label().replace(" ", "").chars.list() {
    typed.add("{letter}{spaces[gaps[at % gaps.size] % spaces.size]}")
  }

  expect offers(tab, field, "{spaces[gaps[0] % spaces.size]}{typed}") == as_written
}

test "Enter in the search for a pass never saves or closes the form, whatever the search holds" {
  set_time_limit(120s)
  tab = open_search(passes_field)
  before = stored_text(tab)
  tab.type(passes_field, each("", " ", "zzz", "psyc"))
  if each(false, true) { tab.press("down") }
  key = each("enter", "shift+enter")
  for _ in 0..2 { tab.press(key) }
  expect tab.count(css("dialog")) == 1 and stored_text(tab) == before
}

test "Enter still picks a pass, and saves from the button" {
  tab = open_search(passes_field)
  tab.type(passes_field, "Psychology ")
  tab.press("enter")
  tab.press_in("Save record", "enter")
  expect tab.texts(css(".record small")) == ["115 credits earned · may stay until 31 May 2027"]
}
