import test_tabs { css, open_tab }
import ../page_helpers {
  any_answer, day_field, end_stay, enter_own_record, open_after, toggle_in_record, unapproved,
  verdict, verdict_on,
}

with test_tabs

test "a stay that ended before her term is a problem in her record" {
  tab = open_after(["Drop World Art"])
  end_stay(tab, "2026-12-17")
  expect tab.count(css(any_answer)) == 0
  expect tab.texts(css(".no-answer li")) == [
    "Your permitted stay ends on 17 December 2026, before Spring 2027 begins. Check that date. If it's right, see the International Office at once.",
  ]

  end_stay(tab, "2026-12-18")
  tab.type(day_field, "2026-11-27")
  expect verdict(tab) == "Ask first"
  expect unapproved(tab) == ["Request an extension of your stay to 14 May 2029"]
}

test "the term before a fall is the summer" {
  tab = open_after(["Amara"])
  tab.type(day_field, "2027-07-01")
  end_stay(tab, "2027-08-06")
  expect tab.count(css(".verdict")) == 0 and tab.has_text(css(".no-answer li"), "6 August 2027")
  end_stay(tab, "2027-08-07")
  expect tab.count(css(".verdict")) == 1
}

test "a stay that ends before her day is a problem too" {
  tab = open_after(["Drop World Art"])
  end_stay(tab, "2027-03-22")
  tab.type(day_field, "2027-03-22")
  expect tab.count(css(".verdict")) == 1
  tab.type(day_field, "2027-03-23")
  expect tab.count(css(any_answer)) == 0
  expect tab.texts(css(".no-answer li")) == [
    "Your permitted stay ends on 22 March 2027, before the day that you'd start, 23 March 2027. Check those dates. If they're right, see the International Office at once.",
  ]
}

test "a stay that's over is named before she has listed any class" {
  tab = open_tab("/")
  enter_own_record(tab, "2020-01-01")
  expect tab.has_text(css(".no-answer li"), "Your permitted stay ends on 1 January 2020")
}

test "a stay that ends before her day is named before the problems with her classes" {
  tab = open_tab("/")
  toggle_in_record(tab, "MATH 210 Discrete Math")
  end_stay(tab, "2027-03-22")
  expect verdict_on(tab, "2027-03-23") == ""
  expect tab.texts(css(".no-answer li")) == [
    "Your permitted stay ends on 22 March 2027, before the day that you'd start, 23 March 2027. Check those dates. If they're right, see the International Office at once.",
    "Algorithms needs Discrete Math, which isn't marked as passed.",
  ]
}
