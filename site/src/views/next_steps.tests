import test_tabs { css, open_tab }
import ../page_helpers {
  day_field, end_stay, headline, open_after, steps_and_asides, time_left_and_step_days,
}

with test_tabs

test "a no has no step that drops the course" {
  tab = open_tab("/")
  expect steps_and_asides(tab)
    == ["Find a way to stay full time", "Request an extension of your stay to 14 May 2030"]
}

test "every approval comes before the drop, and none is shown as granted" {
  tab = open_after(["Illness or injury", "Remove Statistics", "Add Web Studio"])
  expect steps_and_asides(tab) == [
    "See the International Office now",
    "Ask for consent to join Web Studio",
    "Request a reduced course load for illness or injury",
    "Request an extension of your stay to 14 May 2030",
    "Swap Algorithms for Web Studio",
  ]
  expect tab.texts(css(".next-steps .pill")) == List.filled(3, Text("Not approved yet"))
  expect headline(tab) == "Don't drop Algorithms until you have 3 approvals."
}

test "a yes lists what it depends on, and nothing to request" {
  tab = open_after(["Try it"])
  expect steps_and_asides(tab)
    == ["Reserve your place in Summer 2027", "Swap Algorithms for Public Speaking"]
  expect tab.count(css(".next-steps .pill")) == 0
}

test "the copied message has her figures and her request" {
  tab = open_after(["Noor", "Final term", "Copy message"])
  expect tab.copied() == """
    Dear International Office,

    I study Economics, and I am thinking of dropping SPAN 101 Spanish I in Spring 2027. My credits that count would be 8, of the 12 needed. I could graduate on 14 May 2027, and my permitted stay ends on 31 May 2027. The due day for my form is 16 April 2027.

    I would like to request a reduced course load for a final term.

    I will stay in the course until I hear from you in writing.

    Thank you,
    """
  expect tab.is_visible("Message copied")
}

test "a request for an extension gives both dates, and only the credits that count" {
  tab = open_after(["Add Public Speaking"])
  expect tab.has_text(css(".next-steps ol"), "you'd have to leave by 31 May 2029")
  message = tab.texts(css("blockquote"))[0]
  expect message.contains("I would add Public Speaking in its place.")
  expect message.contains("My credits that count would be 12, of the 12 needed.")
  expect message.contains("I would like to request an extension of my stay to 14 May 2030.")
}

test "a message about a no still says which replacement waits for consent" {
  tab = open_after(["Remove Statistics", "Add Web Studio"])
  expect tab.has_text(
    css("blockquote"),
    "I still need the instructor's consent to join CS 295 Web Studio. I understand that I cannot drop it",
  )
}

test "the message for a yes promises her form by the due day, and any other promises to wait" {
  tab = open_tab("/")
  (message, to_wait) = (css("blockquote"), "I will stay in the course until I hear from you")
  expect tab.has_text(message, to_wait) and not tab.has_text(message, "hand in")
  tab.click("Try it")
  expect tab.has_text(message, "I will hand in my form by 26 March 2027.")

  tab.click("Sofia")
  tab.type(day_field, "2027-04-16")
  expect tab.has_text(message, "I will hand in my form by 16 April 2027.")
  expect not tab.has_text(message, to_wait)
  tab.click("Illness or injury")
  tab.type(day_field, "2027-04-17")
  expect tab.has_text(message, to_wait) and not tab.has_text(message, "hand in")
}

test "a yes gives her last day to start, the days left and the form's due day" {
  tab = open_after(["Sofia"])
  for (day, left) in [("03-01", "46 days"), ("04-15", "1 day"), ("04-16", "0 days")] {
    tab.type(day_field, "2027-{day}")
    expect time_left_and_step_days(tab)
      == ["Your last day to start is 16 April 2027, with {left} left.", "Form due 16 April 2027"]
  }
}

test "each request has its own ask-by day, and the earliest is her last day to start" {
  tab = open_tab("/")

  // A no has no time left, and no form.
  expect time_left_and_step_days(tab) == ["Ask by 26 March 2027"]
  tab.click("Illness or injury")
  expect steps_and_asides(tab)[0].contains("reduced course load")
    and steps_and_asides(tab)[1].contains("extension")
  expect time_left_and_step_days(tab) == [
    "Your last day to start is 26 March 2027, with 25 days left.",
    "Ask by 6 April 2027",
    "Ask by 26 March 2027",
    "Form due 16 April 2027",
  ]

  tab.click("Amara")
  tab.click("First-term difficulty")
  expect time_left_and_step_days(tab) == [
    "Your last day to start is 9 November 2027, with 36 days left.",
    "Ask by 9 November 2027",
    "Form due 19 November 2027",
  ]
}

test "any replacement brings the form forward to the last day to join" {
  tab = open_after(["Drop Research Writing", "Add Web Studio"])
  tab.type(day_field, "2027-03-23")
  expect time_left_and_step_days(tab) == [
    "Your last day to start is 23 March 2027, with 0 days left.",
    "Ask by 23 March 2027",
    "Form due 26 March 2027",
  ]
  expect tab.has_text(css("blockquote"), "The due day for my form is 26 March 2027.")

  // This one is over the online cap, but she'd still have to join it.
  tab.click("Drop World Art")
  tab.click("Add Maps and Cities")
  expect time_left_and_step_days(tab)
    == ["Your last day to start is 26 March 2027, with 3 days left.", "Form due 26 March 2027"]
}

test "an extension counts back from the end of a stay that's before the due day" {
  tab = open_after(["Drop World Art"])
  end_stay(tab, "2027-03-22")
  expect time_left_and_step_days(tab) == [
    "Your last day to start is 1 March 2027, with 0 days left.",
    "Ask by 1 March 2027",
    "Form due 16 April 2027",
  ]
}
