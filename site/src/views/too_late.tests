// What each part of the page says once she has missed her last day to start.
import test_tabs { css, open_tab, wait }
import ../page_helpers {
  day_field, day_sent_field, end_stay, figures, headline, missed, open_after, open_on,
  start_clock_at, step_days, steps, steps_and_asides, tick_for, tickable, type_in_record, type_keys,
  verdict, verdict_on,
}
import ../people { first_question }

with test_tabs

const to_the_office = "Take this to the International Office"

test "Sofia can drop Ethics on the last day to drop, and nothing after it" {
  tab = open_after(["Sofia"])
  expect verdict_on(tab, "2027-04-16") == "Yes" and missed(tab) == ""
  expect verdict_on(tab, "2027-04-17") == "No"
  expect headline(tab) == "It's too late to drop Ethics as things stand."
  expect missed(tab)
    == "Your last day to start was 16 April 2027. That was the last day to drop. See the International Office."
  expect tab.texts(css(".drop .pill")) == List.filled(5, Text("No"))
  expect tab.texts(css(".verdict footer"))
    == ["No late-start course or summer session gives a yes in time."]
  expect steps(tab) == [to_the_office]
  expect tab.has_text(
    css("blockquote"),
    "I am too late to drop it as things stand, since my last day to start was 16 April 2027.",
  )
}

test "when it's too late to get consent, an open late start is still a way to a yes" {
  tab = open_after(["Drop Research Writing", "Add Web Studio"])
  expect verdict_on(tab, "2027-03-23") == "Ask first"
  expect verdict_on(tab, "2027-03-24") == "No"
  expect missed(tab).starts_with(
    "Your last day to start was 23 March 2027. It takes 3 days to get consent to join Web Studio, and you'd need it by 26 March 2027, the last day to join a late start."
  )
  expect steps(tab) == [to_the_office]
  expect tab.has_text(css("blockquote"), "consent to join CS 295 Web Studio, which I do not have.")
  expect tab.has_text(css(".verdict footer"), "no approval: add Public Speaking.")
  tab.click("Try it")
  expect verdict(tab) == "Yes, if…"
}

test "Amara is too late once a reduced load can't be back by the last day to drop" {
  tab = open_after(["Amara", "First-term difficulty"])
  expect verdict_on(tab, "2027-11-09") == "Ask first"
  expect tab.has_text(css("main"), "You can ask for an exception")
  expect verdict_on(tab, "2027-11-10") == "No"
  expect missed(tab).starts_with(
    "Your last day to start was 9 November 2027. It takes 10 days to get a reduced load, and you'd need it by 19 November 2027, the last day to drop."
  )
  expect steps(tab) == [to_the_office]
  for offer in ["late drop", "You can ask for an exception", "I would like to request"] {
    expect not tab.has_text(css("main"), offer)
  }
}

test "an extension has to be back within her stay, which she's told to raise" {
  tab = open_after(["Drop World Art"])
  end_stay(tab, "2027-03-22")
  expect verdict(tab) == "Ask first"
  for day in ["2027-03-02", "2027-03-22"] {
    expect verdict_on(tab, day) == "No"
    expect missed(tab).starts_with(
      "Your last day to start was 1 March 2027. It takes 21 days to get an extension, and you'd need it by 22 March 2027, the last day of your stay."
    )
    expect steps(tab) == [to_the_office, "Raise your stay with the International Office"]
  }
}

test "a too-late no gives her other reasons too, and says if she's under full time already" {
  tab = open_tab("/")
  expect verdict_on(tab, "2027-03-27") == "No" and missed(tab).contains("to get an extension")
  expect tab.texts(css(".because")) == [
    "You'd be under full time, which puts your student status at risk. You'd graduate after your permitted stay ends.",
  ]

  // Her stay is long enough if she keeps Algorithms.
  expect steps(tab) == [to_the_office]
  tab.click("Statistics is online")
  expect steps(tab) == ["See the International Office now", to_the_office]
  expect tab.has_text(css(".verdict"), "You're under full time already")
}

test "a past term is accepted, and is too late" {
  tab = open_after(["Sofia"])
  type_in_record(tab, "Year", "2020")
  expect missed(tab).starts_with("Your last day to start was 16 April 2020.")
}

test "her own yes becomes a no overnight, and Sofia's doesn't" {
  start_clock_at("2027-04-16T23:50:00Z")
  tab = open_on(first_question(:sofia))
  expect tab.texts(css(".stamp, .day")) == ["This answer is for 16 April 2027.", "Yes"]
  wait(20m)
  expect tab.texts(css(".stamp, .day")) == ["This answer is for 17 April 2027.", "No"]
  tab.click("Sofia")
  expect tab.texts(css(".stamp, .day")) == ["This answer is for 1 March 2027.", "Yes"]
}

test "with illness she may ask for a late drop, even if she's full time" {
  tab = open_after(["Sofia", "Illness or injury"])
  expect verdict_on(tab, "2027-04-16") == "Yes" and not tab.has_text(css("main"), "late drop")
  expect verdict_on(tab, "2027-04-17") == "Ask first"
  expect headline(tab) == "Don't drop Ethics until you have 1 approval."
  expect figures(tab)[0] == "14 of 12 needed"
  expect tab.texts(css(".time-left")) == [
    "There's only time if the Dean allows a late drop. Your last day to start is 30 April 2027, with 13 days left.",
  ]
  expect tab.texts(css(".drop .pill")) == List.filled(5, Text("Ask first"))
  expect steps(tab) == ["Ask the Dean for a late drop", "Drop Ethics"]
  expect tab.texts(css(".next-steps .pill")) == ["Not approved yet"]
  expect step_days(tab) == ["Ask by 30 April 2027", "Form due 14 May 2027"]
  message = tab.texts(css("blockquote"))[0]
  expect message.contains("With a late drop, the due day for my form would be 14 May 2027.")
  expect message.contains("I still need to ask the Dean for a late drop")

  expect verdict_on(tab, "2027-04-30") == "Ask first"
  expect verdict_on(tab, "2027-05-01") == "No" and steps(tab) == [to_the_office]
  expect missed(tab).starts_with(
    "Even with a late drop, your last day to start was 30 April 2027. It takes 14 days to get a late drop, and you'd need it by 14 May 2027, the last day of term."
  )
}

test "a late drop comes first, and her other ask-by days are counted afresh" {
  tab = open_after(["Illness or injury"])
  expect verdict_on(tab, "2027-03-26") == "Ask first" and steps(tab).size == 3
  expect verdict_on(tab, "2027-03-27") == "Ask first"
  expect steps(tab) == [
    "Ask the Dean for a late drop",
    "Request a reduced course load for illness or injury",
    "Request an extension of your stay to 14 May 2030",
    "Drop Algorithms",
  ]
  expect step_days(tab)
    == ["Ask by 30 April 2027", "Ask by 4 May 2027", "Ask by 23 April 2027", "Form due 14 May 2027"]

  expect verdict_on(tab, "2027-04-23") == "Ask first"
  expect verdict_on(tab, "2027-04-24") == "No" and steps(tab) == [to_the_office]
  expect missed(tab).contains("was 23 April 2027. It takes 21 days to get an extension")
  expect not tab.has_text(css("blockquote"), "request")
}

test "there's no late drop while a replacement counts, but there is once it has lapsed" {
  tab = open_after(["Illness or injury", "Add Public Speaking"])
  expect verdict_on(tab, "2027-03-26") == "No" and not tab.has_text(css("main"), "late drop")
  expect verdict_on(tab, "2027-03-27") == "Ask first"
  expect steps(tab)[0] == "Ask the Dean for a late drop"
}

test "a too-late no shows her requests only to be ticked, and doesn't tell her to send or chase any" {
  tab = open_after(["Illness or injury", tick_for("an extension")])

  expect verdict_on(tab, "2027-05-01") == "No" and steps(tab) == [to_the_office]
  expect tab.texts(css(".aside h3, .aside .pill, .aside .when, .aside p")) == [
    "The drop would have needed what's below. If you've already sent a request, tick it and give its day, as that may change the answer.",
    "A late drop",
    "A reduced course load for illness or injury",
    "An extension of your stay to 14 May 2030",
    "Not approved yet",
    "Sent on 1 March 2027, answer expected by 22 March 2027",
  ]
  tab.set_printing(true)
  expect not tab.is_visible(css(".aside")) and steps(tab) == [to_the_office]
}

test "even with a late drop that she has sent, she's too late after the last day of term" {
  tab = open_after(["Sofia", "Illness or injury"])
  tab.type(day_field, "2027-04-17")
  tab.click(tick_for("a late drop"))
  expect verdict_on(tab, "2027-05-15") == "No"
  expect missed(tab)
    == "Even with a late drop, your last day to start was 14 May 2027. That was the last day of term. See the International Office."
}

test "all three steps come before the ticks, and only the steps are printed" {
  tab = open_after(["Statistics is online", "Illness or injury"])
  end_stay(tab, "2028-05-31")
  expect verdict_on(tab, "2027-04-24") == "No" and headline(tab).contains("too late")

  numbered: List<Text> = [
    "See the International Office now",
    to_the_office,
    "Raise your stay with the International Office",
  ]
  requests: List<Text> = [
    "A late drop",
    "A reduced course load for illness or injury",
    "An extension of your stay to 14 May 2030",
  ]
  expect steps(tab) == numbered and tickable(tab) == requests
  expect steps_and_asides(tab) == numbered + requests
  tab.set_printing(true)
  expect steps_and_asides(tab) == numbered and not tab.is_visible(css(".aside"))
}

test "she keeps her place in a tick's date field when what she types changes the verdict" {
  tab = open_after(["Amara", "First-term difficulty"])
  tab.type(day_field, "2027-11-10")
  tab.click(tick_for("a reduced load"))
  field = day_sent_field("a reduced load")
  type_keys(tab, field, "")
  for (key, stamp) in [("down", "Ask first"), ("up", "No")] {
    tab.press(key)
    expect verdict(tab) == stamp and tab.is_focused(field)
  }
}
