import test_tabs { BrowserTab, css, open_tab }
import ./page_helpers {
  class_field, day_field, double_click_in_place, end_stay, figures, headline, is_for, list_class,
  open_after, open_with, start_clock_at, store_text, stored_text, unapproved, verdict,
}
import ./people { Person, first_question }

with test_tabs

test "the first screen answers Mei's question" {
  tab = open_tab("/")
  expect headline(tab) == "Don't drop Algorithms as things stand."
  expect tab.texts(css(".verdict dd")) == [
    "9 of 12 needed", "13 if you keep it", "14 May 2030", "14 May 2029 if you keep it",
    "348 days short", "Ends 31 May 2029",
  ]
}

test "the example in README.md runs as it's shown" {
  tab = open_after(["Mei", "Reset"])
  expect verdict(tab) == "No" and headline(tab) == "Don't drop Algorithms as things stand."
  expect figures(tab) == ["9 of 12 needed", "14 May 2030", "348 days short"]

  tab.click("Illness or injury")
  expect verdict(tab) == "Ask first"
  expect headline(tab) == "Don't drop Algorithms until you have 2 approvals."
  expect unapproved(tab) == [
    "Request a reduced course load for illness or injury",
    "Request an extension of your stay to 14 May 2030",
  ]

  tab.click("Try it")
  expect headline(tab)
    == "Yes, you can drop Algorithms if you add Public Speaking and study in Summer 2027."
  expect figures(tab)[1] == "14 May 2029"
  expect tab.has_text(css(".time-left"), "Your last day to start is 26 March 2027")
}

test "each course shows the answer that choosing it gives" {
  tab = open_tab("/")
  expect tab.texts(css(".drop .pill")) == ["No", "No", "No", "Yes", "Yes"]
  tab.click("Drop World Art")
  expect headline(tab) == "Yes, you can drop World Art."
  expect tab.texts(css(".verdict dd")) == [
    "13 of 12 needed", "13 if you keep it", "14 May 2029", "The same if you keep it",
    "17 days to spare", "Ends 31 May 2029",
  ]
}

test "an exception turns a no into something to ask for, and never into a yes" {
  tab = open_after(["Drop Statistics", "Illness or injury"])
  expect headline(tab) == "Don't drop Statistics until you have 1 approval."
  tab.click("Final term")
  expect headline(tab) == "Don't drop Statistics as things stand."
}

test "a class counts once it's in person" {
  tab = open_after(["World Art is in person"])
  expect figures(tab)[0] == "12 of 12 needed"
}

test "a course is added by typing, but not past the term's limit" {
  tab = open_tab("/")
  tab.type(class_field, "ethics")
  expect tab.texts(css("[role=option]")) == ["PHIL 210 Ethics · 3 cr (over the 18-credit limit)"]
  tab.press("enter")
  expect tab.count(css(".classes li")) == 5

  list_class(tab, "choir")
  expect figures(tab)[0] == "10 of 12 needed"
  expect tab.value(class_field) == ""
}

test "removing the chosen course withdraws the answer, even after a reload" {
  tab = open_after(["Remove Algorithms"])
  tab.reload()
  expect tab.count(css(".verdict")) == 0 and tab.count(css(".classes li")) == 4
}

test "each student keeps her own answers" {
  tab = open_after(["Drop World Art", "Noor"])
  expect tab.texts(css(".record"))
    == ["Economics, Spring 2027 112 credits earned · may stay until 31 May 2027"]
  expect tab.is_checked("Drop Spanish I")
  tab.click("Mei")
  expect tab.is_checked("Drop World Art") and not tab.is_checked("Drop Algorithms")
}

fn situation(tab: BrowserTab) -> List<Text> {
  tab.texts(css(".record, .classes .name, .verdict h2, .verdict dd, .next-steps li h3"))
}

fn situation_of(tab: BrowserTab, name: Str) -> List<Text> {
  tab.click(name)
  situation(tab)
}

test "each control changes the student who's showing, and no other" {
  tab = open_tab("/")
  others = ["Mei", "Amara", "Noor"]
  before = others.map(name => situation_of(tab, name))
  var last = situation_of(tab, "Sofia")
  for control in [
    "Drop Macro Theory", "Statistics is online", "Illness or injury", "Add Public Speaking",
    "Remove Ethics", "Reset", "Undo",
  ] {
    tab.click(control)
    expect situation(tab) != last
    last = situation(tab)
    expect others.map(name => situation_of(tab, name)) == before
    expect situation_of(tab, "Sofia") == last
  }
}

test "a control changes the student who's showing, even if another tab has turned to another" {
  tab = open_tab("/")
  store_text(tab, `{"person":"noor","questions":[]}`, is_heard: false)
  tab.click("Illness or injury")
  tab.click("Noor")
  expect tab.is_checked("None of these")
  tab.click("Mei")
  expect tab.is_checked("Illness or injury")
}

test "Undo puts back the student who was reset, even after she has turned to another" {
  (tab, other) = (open_tab("/"), open_tab("/"))
  tab.click("Drop World Art")
  tab.click("Reset")
  other.click("Noor")
  other.click("Drop Choir")
  tab.click("Undo")
  expect other.is_checked("Drop World Art")
  other.click("Noor")
  expect tab.is_checked("Drop Choir")
}

// The first click can put another button under the pointer.
test "a double click on a button saves just what one click does" {
  set_time_limit(120s)

  // Her own record is a copy of Mei's, and both have been changed.
  questions = [
    (Person.mei, first_question(:mei).about(:arth_110)),
    (Person.you, first_question(:mei).about(:stat_200)),
  ]

  for button in [
    "Noor", "Edit record", "Erase", "Remove Algorithms", "Remove World Art", "Try it",
  ] {
    once = open_with(questions, browser: "{button} once")
    twice = open_with(questions, browser: "{button} twice")
    once.click(button)
    double_click_in_place(twice, button)
    expect stored_text(twice) == stored_text(once)
  }
}

const first_version: [u8] = embed "first_version.json"

test "a question that was saved by the first version of the page is still read" {
  tab = open_tab("/")
  store_text(tab, first_version.utf8_lossy())
  tab.reload()
  expect headline(tab)
    == "Yes, you can drop Algorithms if you add Public Speaking and study in Summer 2027."
  expect tab.is_checked("Statistics is in person") and tab.is_checked("Databases is online")
}

test "a question that was saved without a day starts at its student's first day, or today" {
  (name, day) = each(("mei", "1 March 2027"), ("amara", "4 October 2027"), ("you", "11 March 2027"))
  start_clock_at("2027-03-11T12:00:00Z")
  tab = open_tab("/")
  store_text(tab, first_version.utf8_lossy().replace(`"mei"`, "\"{name}\""))
  tab.reload()
  expect is_for(tab, day)
}

test "a course that needs consent, saved by the first version, starts as unanswered" {
  tab = open_tab("/")
  old_text = first_version.utf8_lossy().replace(`["arth_110","online"]`, `["cs_295","in_person"]`)
  store_text(tab, old_text)
  tab.reload()
  expect tab.count(css(".verdict")) == 0 and tab.texts(css(".waiting b")) == ["Web Studio"]
  tab.click("Yes, I'm enrolled in Web Studio")
  expect figures(tab)[0] == "15 of 12 needed"
}

test "saved text that can't be read gives way to the first example" {
  tab = open_after(["Drop World Art"])
  saved = stored_text(tab) else panic("nothing was saved")
  store_text(tab, saved.replace("spring", "summer"))
  tab.reload()
  expect tab.is_checked("Drop Algorithms")
}

test "the page fits a phone, even with the longest plan" {
  tab = open_tab("/")
  tab.resize(360, 740)
  tab.click("Amara")
  tab.click("Drop General Chemistry I")
  tab.click("Illness or injury")
  expect not tab.overflows_horizontally(css("html"))
  tab.type(day_field, "2027-11-20")
  expect not tab.overflows_horizontally(css("html"))
}

test "nothing spills sideways on the narrowest phone, or in the narrowest window with two columns" {
  tab = open_after(["Illness or injury"])
  for width in [320, 641, 901, 1040] {
    tab.resize(width, 768)
    for part in ["html", ".top", ".chain", ".chain li"] {
      expect not tab.overflows_horizontally(css(part))
    }
  }
}

test "clicking and typing at random breaks nothing" {
  set_time_limit(120s)
  open_tab("/").run_random_steps(80)
}

test "every part of the page agrees about the last day of her stay" {
  tab = open_after(["Drop World Art"])
  for (day, late_terms) in [("2029-05-14", 0), ("2029-05-13", 1)] {
    end_stay(tab, day)
    expect tab.count(css(".verdict .fails")) == late_terms
    expect tab.count(css(".next-steps .pill")) == late_terms
    expect tab.count(css(".beyond:not(.none)")) == late_terms
    tab.click("Table")
    expect tab.texts(css("tbody td")).count(cell => cell.ends_with("your stay")) == late_terms
    tab.click("Map")
  }

  expect tab.has_text(css(".later-terms > p"), "Even if you keep the course")
}
