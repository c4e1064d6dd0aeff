import test_tabs { BrowserTab, css, open_tab, role, wait }
import ../page_helpers { open_after, step_days, unapproved, verdict }

with test_tabs

fn explanation(tab: BrowserTab) -> Text { tab.texts(css(".this-term > p"))[0] }

test "the bars show which credits count, before and after" {
  tab = open_tab("/")
  expect tab.texts(css(".bar p b")) == ["13", "9"]
  expect tab.texts(css("[aria-label='Drop it'] li"))
    == ["Statistics 3", "Research Writing 3", "Databases 3 online", "World Art 3 over cap"]
  expect tab.texts(css(".bar .marked b")) == ["Algorithms"]
  expect explanation(tab)
    == "Your credits would add up to 12, but only 3 of the online ones count toward full time. That leaves 9. You'd be 3 short."
}

test "twelve credits that count end exactly on the line" {
  tab = open_after(["World Art is in person"])
  last = tab.bounding_box(css("[aria-label='Drop it'] li:last-child"))
  expect (last.x + last.width - tab.bounding_box(css(".minimum")).x).abs() < 1.0
}

test "a first-term exception is only something to ask for, and only in a first term" {
  tab = open_after(["First-term difficulty"])
  expect explanation(tab).ends_with("You'd be 3 short, and this isn't your first term.")

  tab.click("Amara")
  expect explanation(tab) == "Your credits would add up to 10.5. You'd be 1.5 short."
  tab.click("First-term difficulty")
  expect explanation(tab).ends_with("you don't have one until it's approved.")
}

test "credits over the cap are drawn to the same scale as those that count" {
  tab = open_tab("/")
  counted = tab.bounding_box(css("[aria-label='Drop it'] .online"))
  excess = tab.bounding_box(css("[aria-label='Drop it'] .excess"))
  expect (counted.width - excess.width).abs() < 1.0
}

test "resting on a block names its course, since a narrow one cuts the title short" {
  tab = open_tab("/")

  // A scroll hides a tooltip, and hovering would have to scroll if the bar were below the window.
  tab.resize(1280, 1400)
  tab.hover(css(".bar .marked"))
  wait(1s)
  expect tab.texts(role(:tooltip)) == ["CS 240 Algorithms"]
}

test "under half time, first-term difficulty gives her no reduced load to ask for" {
  tab = open_after(["Amara", "Remove Psychology", "Remove Calculus I", "Drop General Chemistry I"])
  tab.click("First-term difficulty")
  expect verdict(tab) == "No"
  expect explanation(tab)
    .ends_with("You'd be 9 short, and a first-term exception still needs 6 credits that count.")
  expect unapproved(tab) == ["Request an extension of your stay to 14 May 2032"]
  expect step_days(tab) == ["Ask by 29 October 2027"]
}
