import test_tabs { css, open_tab }
import ../page_helpers { day_field, end_stay, figures, headline, list_class, open_after }

with test_tabs

test "each replacement says what it would do" {
  tab = open_tab("/")
  expect tab.texts(css(".options b")) == [
    "Printmaking", "Public Speaking", "Web Studio", "Maps and Cities", "Swimming",
    "Directed Research",
  ]
  expect tab.texts(css(".options .effect")) == [
    "Brings you to 10.5: still short",
    "Brings you to 12: full time",
    "Brings you to 12, with consent",
    "Over the online cap, so it doesn't count",
    "Brings you to 9.5: still short",
    "Brings you to 13, with consent",
  ]
  expect tab.count(css(".consent")) == 2
}

test "a replacement and a summer each mend one thing, and can be taken back" {
  tab = open_after(["Add Public Speaking"])
  expect headline(tab) == "Don't drop Algorithms until you have 1 approval."
  expect tab.is_visible("Take Algorithms in the summer, and graduate in Spring 2029.")
  tab.click("Study in Summer 2027")
  expect headline(tab)
    == "Yes, you can drop Algorithms if you add Public Speaking and study in Summer 2027."
  expect tab.is_visible("Algorithms, Summer 2027")
  tab.click("Add Public Speaking")
  expect headline(tab) == "Don't drop Algorithms as things stand."
}

test "nothing calls her full time while that waits for an instructor's consent" {
  tab = open_after(["Add Web Studio", "Study in Summer 2027"])
  expect headline(tab) == "Don't drop Algorithms until you have 1 approval."
  expect tab.has_text(css(".because"), "You'd be full time only with an instructor's consent.")
  expect tab.has_text(css(".this-term > p"), "That's enough only if you get the consent")
  expect tab.is_visible("These figures hold only if you get consent to join Web Studio.")
  expect tab.texts(css(".bar .unsure")) == ["Web Studio 3 if approved"]
  expect tab.texts(css("[aria-label='Web Studio, Spring 2027'] small")) == ["if approved"]
  expect tab.count(css(".effect.enough")) == 1  // Public Speaking would be enough by itself.
  tab.click("Table")
  expect tab.has_text(css("tbody"), "ARTH 110 World Art, CS 295 Web Studio (if approved)")
}

test "nothing says that she graduates in time while that waits for an instructor's consent" {
  tab = open_after(["Noor", "Remove Choir"])
  expect tab.has_text(css(".because"), "You'd graduate after your permitted stay ends.")

  // Its four credits take her from 119 to 123.
  tab.click("Add Directed Research")
  expect tab.has_text(css(".because"), "With consent, graduation fits your permitted stay.")
  expect tab.has_text(
    css(".later-terms > p"),
    "You'd still graduate in Spring 2027. That assumes you get consent to join Directed Research.",
  )
}

test "a replacement that would pass the term's limit can't be ticked" {
  tab = open_after(["Add Directed Research"])
  expect tab.is_disabled("Add Public Speaking") and not tab.is_disabled("Add Printmaking")
}

test "the suggested way gives a yes, in place of whatever she had ticked" {
  tab = open_after(["Add Web Studio"])
  expect tab.texts(css(".verdict footer p")) == [
    "There's a way that needs no approval: add Public Speaking and study in Summer 2027. The last day to start that way is 26 March 2027.",
  ]
  tab.click("Try it")
  expect tab.texts(css(".top .pill")) == ["Algorithms: Yes, if…"]
  expect headline(tab).starts_with("Yes") and not tab.is_checked("Add Web Studio")
}

test "replacements don't carry over to another course" {
  tab = open_after(["Try it", "Drop Statistics"])
  expect headline(tab) == "Don't drop Statistics as things stand."
  expect not tab.is_checked("Add Public Speaking")
}

test "correcting her record keeps the replacement and the summer that she chose" {
  tab = open_after(["Try it"])
  end_stay(tab, "2029-06-30")
  expect headline(tab)
    == "Yes, you can drop Algorithms if you add Public Speaking and study in Summer 2027."
}

test "it says so when nothing helps" {
  tab = open_after(["Amara", "Drop General Chemistry I"])
  expect tab.is_visible("A summer session wouldn't bring graduation any sooner if you drop it.")
  expect not tab.is_visible("Try it")
}

test "listing another class clears the replacements, which might no longer fit" {
  tab = open_after(["Add Directed Research", "Add Printmaking"])
  list_class(tab, "choir")
  expect figures(tab)[0] == "10 of 12 needed"
}

test "a replacement lapses after the last day to join, and moving her day back restores it" {
  set_time_limit(120s)
  tab = open_after(["Try it"])
  for day in ["2027-03-26", "2027-03-27", "2027-03-26"] {
    tab.type(day_field, day)
    tab.reload()
    expect tab.is_checked("Add Public Speaking")
    if day == "2027-03-26" {
      expect headline(tab).starts_with("Yes") and tab.count(css(".lapsed")) == 0
      expect figures(tab)[0] == "12 of 12 needed"
      expect tab.count(css(".options input:disabled")) == 1  // Directed Research is over the limit.
      continue
    }

    expect headline(tab) == "Don't drop Algorithms as things stand."
    expect figures(tab)[0] == "9 of 12 needed"
    expect tab.has_text(css(".because"), "You'd be under full time")
    expect tab.texts(css(".verdict .lapsed"))
      == ["Public Speaking has lapsed. The last day to join a late start was 26 March 2027."]
    expect tab.count(css(".options input:disabled")) == 6 and not tab.is_visible("Try it")
    expect tab.texts(css(".options .effect"))[..2]
      == ["Too late to join", "Lapsed, so it doesn't count"]
    expect tab.has_text(css(".next-steps ol"), "It's too late to add a replacement.")
    expect not tab.has_text(css("blockquote"), "Public Speaking")
  }
}

test "a lapsed replacement needs no consent, and no other is suggested" {
  tab = open_after(["Drop Statistics", "Add Web Studio", "Add Swimming"])
  expect tab.is_visible("Try it") and tab.count(css(".next-steps .pill, .proviso")) == 2
  tab.type(day_field, "2027-03-27")
  expect not tab.is_visible("Try it") and tab.count(css(".next-steps .pill, .proviso")) == 0
  expect tab.has_text(css(".lapsed"), "Web Studio and Swimming have lapsed.")
}
