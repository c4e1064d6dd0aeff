import test_tabs { BrowserTab, css }
import ../page_helpers { day_field, end_stay, open_after, tick_for }

with test_tabs

fn line(tab: BrowserTab) -> List<Text> { tab.texts(css(".timeline li")) }

test "the line has her day, the ask-by days and the deadlines, in order" {
  tab = open_after(["Illness or injury"])
  expect line(tab) == [
    "1 March 2027 Your day",
    "26 March 2027 Last day to ask for an extension Last day to join a late start",
    "6 April 2027 Last day to ask for a reduced load",
    "16 April 2027 Last day to drop Form due",
  ]

  tab.type(day_field, "2027-03-27")
  expect line(tab) == [
    "26 March 2027 Last day to join a late start Passed",
    "27 March 2027 Your day",
    "16 April 2027 Last day to drop",
    "23 April 2027 Last day to ask for an extension",
    "30 April 2027 Last day to ask for a late drop",
    "4 May 2027 Last day to ask for a reduced load",
    "14 May 2027 Last day of term Form due, with a late drop",
  ]
}

test "once she's too late, the only ask-by days are those that she missed" {
  tab = open_after(["Illness or injury"])
  tab.type(day_field, "2027-04-24")
  expect line(tab) == [
    "26 March 2027 Last day to join a late start Passed",
    "16 April 2027 Last day to drop Passed",
    "23 April 2027 Last day to ask for an extension Passed",
    "24 April 2027 Your day",
    "14 May 2027 Last day of term",
  ]
}

test "the end of her stay is drawn when an extension counts back from it" {
  tab = open_after(["Drop World Art"])
  end_stay(tab, "2027-03-22")
  expect line(tab)[..2] == [
    "1 March 2027 Your day Last day to ask for an extension",
    "22 March 2027 Last day of your stay",
  ]
}

test "no words on a full line overlap or are cut off, on a phone, a desktop or paper" {
  tab = open_after(["Amara", "Drop General Chemistry I", "Illness or injury"])
  tab.type(day_field, "2027-11-20")
  expect_no_overlap(tab, 17)
}

fn expect_no_overlap(tab: BrowserTab, pieces: Int) {
  for (width, is_printing) in [(320, false), (645, false), (901, false), (650, true)] {
    tab.resize(width, 800)
    tab.set_printing(is_printing)
    expect not tab.overflows_horizontally(css(".timeline, .timeline li"))
    boxes = tab.bounding_boxes(css(".timeline li > *"))
    expect boxes.size == pieces
    for at, box in boxes { expect not boxes[..at].any(other => other.overlaps(box)) }
  }
}

fn send(tab: BrowserTab, day: Str, name: Str) {
  tab.type(day_field, day)
  tab.click(tick_for(name))
}

test "a sent request has the days that it went and is expected back, in place of an ask-by day" {
  tab = open_after(["Illness or injury"])
  send(tab, "2027-03-01", "an extension")
  tab.type(day_field, "2027-03-27")
  sent: List<Text> = [
    "1 March 2027 Request sent for an extension",
    "22 March 2027 Answer expected about an extension",
    "26 March 2027 Last day to join a late start Passed",
  ]
  expect line(tab)
    == sent + [
      "27 March 2027 Your day",
      "6 April 2027 Last day to ask for a reduced load",
      "16 April 2027 Last day to drop Form due",
    ]

  tab.type(day_field, "2027-05-01")
  expect line(tab)
    == sent + [
      "16 April 2027 Last day to drop Passed",
      "30 April 2027 Last day to ask for a late drop Passed",
      "1 May 2027 Your day",
      "14 May 2027 Last day of term",
    ]
}

test "no words overlap or are cut off when each request went on a different day" {
  tab = open_after(["Amara", "Drop General Chemistry I", "Illness or injury"])
  send(tab, "2027-11-20", "a late drop")
  send(tab, "2027-11-21", "a reduced load")
  send(tab, "2027-11-22", "an extension")
  tab.type(day_field, "2027-11-23")
  expect line(tab).size == 10
  expect_no_overlap(tab, 23)
}
