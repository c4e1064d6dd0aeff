import test_tabs { BrowserTab, css, open_tab }
import ../helpers { date }
import ../page_helpers {
  credits_field, end_stay, figures, headline, open_after, open_on, stay_field, toggle_in_record,
  type_in_record, verdict,
}
import ../people { first_question }
import ../rules/question { Question }

with test_tabs

fn story(tab: BrowserTab) -> Text { tab.texts(css(".later-terms > p"))[0] }

test "the chain follows Algorithms to the capstone, a year late" {
  tab = open_tab("/")
  expect story(tab).ends_with("Graduation moves from Spring 2029 to Spring 2030.")
  expect tab.texts(css(".chain b"))
    == ["Algorithms", "Language Design", "Compilers", "Capstone I", "Capstone II"]
  expect tab.texts(css(".chain del"))
    == ["Spring 2027", "Fall 2027", "Spring 2028", "Fall 2028", "Spring 2029"]
  expect tab.texts(css(".chain ins"))
    == ["Spring 2028", "Fall 2028", "Spring 2029", "Fall 2029", "Spring 2030"]
  expect tab.texts(css(".chain .why"))[..2]
    == ["Runs in spring and summer.", "Needs Algorithms. Runs in fall only."]
}

test "a delay off the main chain is named too" {
  tab = open_tab("/")

  // With Linear Algebra passed, Machine Learning waits only for Algorithms.
  toggle_in_record(tab, "MATH 220 Linear Algebra")
  expect tab.texts(css(".others")) == ["The new plan also moves Machine Learning to Fall 2028."]
}

test "a required course with room to move doesn't delay graduation" {
  tab = open_after(["Drop Databases"])
  expect story(tab) == "You'd have to take Databases again. You'd still graduate in Spring 2029."
  expect tab.texts(css(".chain ins")) == ["Fall 2027"]
}

test "an elective has no chain, but its credits can still cost a term" {
  tab = open_after(["Noor"])
  expect tab.count(css(".chain")) == 0
  expect story(tab).ends_with("You'd still graduate in Spring 2027.")

  tab.click("Remove Choir")
  expect story(tab).ends_with("so graduation moves from Spring 2027 to Fall 2027.")
}

test "a summer that would help her either way isn't put down to the drop" {
  tab = open_after(["Sofia"])
  tab.click("Edit record")
  tab.type(credits_field, "31")
  tab.type(stay_field, "2028-12-31")
  tab.click("Save record")

  // She needs 55 more credits with Ethics and 58 without. Three terms hold 54, and a summer 4.5.
  tab.click("Try it")
  expect headline(tab) == "Yes, you can drop Ethics if you study in Summer 2027."
  expect story(tab).ends_with("You'd still graduate in Fall 2028.")
  expect tab.texts(css(".verdict dd"))[2..4]
    == ["17 December 2028", "The same if you keep it and study in Summer 2027"]
}

test "a course that moves only to even out her terms isn't said to wait for the dropped one" {
  tab = open_after(["Amara", "Drop Academic Writing"])

  // She'd retake it in Fall 2028, which is still in time for Ethics in Spring 2029.
  expect tab.texts(css(".chain b")) == ["Academic Writing", "Research Writing"]
  expect tab.texts(css(".chain ins")) == ["Fall 2028", "Spring 2029"]
  expect tab.texts(css(".others")) == ["The new plan also moves Ethics to Fall 2029."]
}

const with_a_summer = "Keeping Ethics with Summer 2027 graduates you on 17 December 2028"

test "Sofia is told of the summer that fits her stay, and to raise her stay only if none does" {
  set_time_limit(120s)
  (stay_ends, fits) = each(("2028-12-31", true), ("2028-12-17", true), ("2028-12-16", false))
  var question = Question { ..first_question(:sofia), day: date("2027-03-27") }
  question.student.stay_ends = date(stay_ends)
  question.allows_summer = each(false, true)
  tab = open_on(question, who: :sofia)

  expect headline(tab) == "It's too late to drop Ethics as things stand."
  expect tab.has_text(css(".next-steps"), "even if you keep Ethics") == not fits
  expect tab.is_visible("Raise your stay with the International Office") == not fits
  expect story(tab).contains("Even if you keep the course") == not fits
  expect tab.texts(css(".verdict .sooner"))
    == [if fits { "{with_a_summer}, within your stay." } else { "{with_a_summer}." }]
  expect tab.texts(css(".verdict dd"))[2..4] == ["14 May 2029", "The same if you keep it"]
  expect tab.is_visible("A summer session wouldn't bring graduation any sooner if you drop it.")
}

test "a yes gives the summer that would be sooner if she kept the course, if there is one" {
  tab = open_tab("/")
  expect tab.count(css(".sooner")) == 0
  tab.click("Sofia")
  for is_printing in [false, true] {
    tab.set_printing(is_printing)
    expect verdict(tab) == "Yes" and figures(tab)[1] == "14 May 2029"
    expect tab.texts(css(".verdict .sooner")) == ["{with_a_summer}, within your stay."]
  }
}

test "the sooner summer is no longer mentioned once the plan for keeping the course has it" {
  tab = open_after(["Sofia"])
  type_in_record(tab, credits_field, "31")
  end_stay(tab, "2028-12-31")
  expect verdict(tab) == "Ask first"
  expect tab.texts(css(".verdict .sooner")) == ["{with_a_summer}, within your stay."]
  expect tab.texts(css(".summer .effect"))
    == ["Take 4 cr of electives in the summer, and graduate in Fall 2028."]

  tab.click("Try it")
  expect verdict(tab) == "Yes, if…" and not tab.has_text(css(".verdict"), "Keeping Ethics")
  expect tab.is_visible("The same if you keep it and study in Summer 2027")
}
