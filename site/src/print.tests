// What she takes to the office.
import test_tabs { BrowserTab, css }
import ./page_helpers {
  figures, headline, open_after, tick_for, time_left_and_step_days, unapproved,
}

with test_tabs

// These are the widths in pixels of A4 and US Letter, inside margins of three quarters of an inch.
const sheet_widths = [650, 672]

fn print(tab: BrowserTab, width: Int = 650) {
  tab.resize(width, 960)
  tab.set_printing(true)
}

test "the sheet has her record, the answer and what to request, and no controls" {
  tab = open_after(["Illness or injury", "Add Web Studio"])
  controls = css("button, input, select, .questions, .replacements, .caption")
  expect tab.is_visible(controls)

  print(tab)
  expect not tab.is_visible(controls)
  expect tab.texts(css(".record"))
    == ["Computer Science, Spring 2027 45.5 credits earned · may stay until 31 May 2029"]
  expect headline(tab) == "Don't drop Algorithms until you have 2 approvals."
  expect figures(tab) == ["12 of 12 needed", "14 May 2030", "348 days short"]
  expect tab.is_visible("These figures hold only if you get consent to join Web Studio.")
  expect tab.has_text(css("tbody"), "CS 295 Web Studio (if approved)")
  expect unapproved(tab)
    == ["Ask for consent to join Web Studio", "Request an extension of your stay to 14 May 2030"]
  expect tab.texts(css(".next-steps .pill")) == ["Not approved yet", "Not approved yet"]
  expect time_left_and_step_days(tab) == [
    "Your last day to start is 5 March 2027, with 4 days left.",
    "Ask by 23 March 2027",
    "Ask by 5 March 2027",
    "Form due 26 March 2027",
  ]
  expect tab.has_text(css("blockquote"), "Dear International Office,")
  expect tab.has_text(css(".small-print"), "this isn't legal advice")
}

test "the sheet says when she sent a request and when to expect its answer, without the tick" {
  tab = open_after(["Illness or injury", tick_for("an extension")])
  expect tab.has_text(css(".next-steps"), "I've sent this")

  print(tab)
  expect not tab.is_visible(css("input")) and not tab.has_text(css(".next-steps"), "I've sent this")
  expect tab.texts(css(".next-steps .pill, .next-steps .when")) == [
    "Not approved yet",
    "Ask by 6 April 2027",
    "Not approved yet",
    "Sent on 1 March 2027, answer expected by 22 March 2027",
    "Form due 16 April 2027",
  ]
  expect tab.texts(css(".timeline li"))[..2] == [
    "1 March 2027 Your day Request sent for an extension",
    "22 March 2027 Answer expected about an extension",
  ]
}

test "the sheet has the plan that her request rests on, whichever one she was looking at" {
  tab = open_after(["If you keep it"])
  tab.click(each("Map", "Table"))
  print(tab)
  expect tab.is_visible("Your plan if you drop Algorithms")
  expect tab.texts(css("tbody td:first-child")) == [
    "Spring 2027", "Fall 2027", "Spring 2028", "Fall 2028", "Spring 2029", "Fall 2029",
    "Spring 2030",
  ]
  expect tab.texts(css("tbody tr:last-child td"))
    == ["Spring 2030", "CS 491 Capstone II", "9", "12", "14 May 2030, after your stay"]
  expect tab.is_visible("Only 9 of this term's credits count toward full time.")

  tab.set_printing(false)
  expect tab.attribute("If you keep it", "aria-pressed") == "true"
  expect not tab.is_visible("Your plan if you drop Algorithms")
}

test "none of the longest plan is cut off" {
  tab = open_after(["Amara", "Drop General Chemistry I"])
  for width in sheet_widths {
    print(tab, width: width)
    for part in ["html", ".verdict", ".later-terms", ".paper-only *", ".chain *", ".next-steps"] {
      expect not tab.overflows_horizontally(css(part))
    }

    expect tab.texts(css("tbody td:first-child")).size == 10
  }
}
