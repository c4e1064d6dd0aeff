import test_tabs { becomes_true, css }
import ../page_helpers { open_after }

with test_tabs

test "the rules give the college's figures" {
  tab = open_after(["Rules and catalog"])
  rules = tab.texts(css("dialog dd"))
  expect rules[0].starts_with(
    "You need 12 credits that count in every spring and fall. At most 3 online"
  )
  expect rules[1].starts_with("A spring or fall holds at most 18 credits.")
  expect rules[1].contains("has no minimum and holds at most 4.5.")
  expect rules[2].starts_with("You need 120 credits")
  expect rules[4].contains("as few as 6 credits that count")
  expect rules[3].contains("14 May, 6 August or 17 December")
  tab.click("Close")
  expect tab.count(css("dialog")) == 0
}

test "the rules give the deadlines and the waits" {
  tab = open_after(["Rules and catalog"])
  rules = tab.texts(css("dialog dd"))
  expect rules[6].starts_with(
    "The last day to join a late start is 26 March in spring and 29 October in fall. The last day to drop is 16 April in spring and 19 November in fall."
  )
  expect rules[7].starts_with(
    "Consent takes 3 calendar days, a reduced load 10, an extension 21 and a late drop 14."
  )
  expect rules[8].contains("you may ask the Dean for a late drop")
}

test "the catalog can be searched, and says where she stands" {
  tab = open_after(["Rules and catalog", "Catalog"])
  tab.type(css("dialog input[type=search]"), "340 compilers")
  expect becomes_true(2s, () => tab.count(css("dialog tbody tr")) == 1)
  expect tab.texts(css("dialog tbody td")) == [
    "CS 340 Compilers",
    "4.0",
    "Spring only",
    "In person",
    "Computer Systems and Language Design",
    "Required",
  ]
}
