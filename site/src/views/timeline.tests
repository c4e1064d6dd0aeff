import test_tabs { BrowserTab, css, open_tab }
import ../helpers { day_field }

with test_tabs

fn line(tab: BrowserTab) -> List<Text> { tab.texts(css(".timeline li")) }

test "the line has her day, the ask-by days and the deadlines, in order" {
  tab = open_tab("/")
  tab.click("Illness or injury")
  expect line(tab) == [
    "1 March 2027 Your day",
    "26 March 2027 Last day to ask for an extension Last day to join a late start",
    "6 April 2027 Last day to ask for a reduced load",
    "16 April 2027 Last day to drop Form due",
  ]

  tab.type(day_field, "2027-03-27")
  expect line(tab) == [
    "26 March 2027 Last day to join a late start Passed",
    "27 March 2027 Your day",
    "16 April 2027 Last day to drop",
    "23 April 2027 Last day to ask for an extension",
    "30 April 2027 Last day to ask for a late drop",
    "4 May 2027 Last day to ask for a reduced load",
    "14 May 2027 Last day of term Form due, with a late drop",
  ]
}

test "once she's too late, the only ask-by days are those that she missed" {
  tab = open_tab("/")
  tab.click("Illness or injury")
  tab.type(day_field, "2027-04-24")
  expect line(tab) == [
    "26 March 2027 Last day to join a late start Passed",
    "16 April 2027 Last day to drop Passed",
    "23 April 2027 Last day to ask for an extension Passed",
    "24 April 2027 Your day",
    "14 May 2027 Last day of term",
  ]
}

test "the end of her stay is drawn when an extension counts back from it" {
  tab = open_tab("/")
  tab.click("Drop World Art")
  tab.click("Edit record")
  tab.type("Last day of your permitted stay", "2027-03-22")
  tab.click("Save record")
  expect line(tab)[..2] == [
    "1 March 2027 Your day Last day to ask for an extension",
    "22 March 2027 Last day of your stay",
  ]
}

test "no words on a full line overlap or are cut off, on a phone, a desktop or paper" {
  tab = open_tab("/")
  for control in ["Amara", "Drop General Chemistry I", "Illness or injury"] { tab.click(control) }
  tab.type(day_field, "2027-11-20")
  for (width, is_printing) in [(320, false), (645, false), (901, false), (650, true)] {
    tab.resize(width, 800)
    tab.set_printing(is_printing)
    expect not tab.overflows_horizontally(css(".timeline, .timeline li"))
    boxes = tab.bounding_boxes(css(".timeline li > *"))
    expect boxes.size == 17
    for at, box in boxes { expect not boxes[..at].any(other => other.overlaps(box)) }
  }
}
