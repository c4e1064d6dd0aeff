import test_tabs { BrowserTab, css }
import ../page_helpers { figures, open_after, step_days, steps_and_asides, unapproved, verdict }

with test_tabs

fn mei_with_ten_credits() -> BrowserTab { open_after(["Statistics is online", "Drop World Art"]) }

test "if she's under full time even with the course, she's told so whatever the verdict" {
  tab = mei_with_ten_credits()
  for (control, stamp, credits) in [
    ("None of these", "No", 10),
    ("Illness or injury", "Ask first", 10),
    ("Add Public Speaking", "Yes, if…", 13),
  ] {
    tab.click(control)
    for is_printing in [true, false] {
      tab.set_printing(is_printing)
      expect verdict(tab) == stamp
      expect figures(tab)[0] == "{credits} of 12 needed"
      expect tab.texts(css(".verdict .already-under")) == [
        "You're under full time already: only 10 of your credits count, and you need 12. Keeping World Art doesn't fix that.",
      ]
      expect steps_and_asides(tab)[0] == "See the International Office now"
      expect tab.has_text(
        css("blockquote"),
        "I am under full time already: even with this course, only 10 of my credits count.",
      )
    }
  }

  expect tab.texts(css(".because"))
    == ["You'd become a full-time student. Graduation fits your permitted stay."]
}

test "she isn't told to stay full time, or just to keep going, when she's already under" {
  tab = mei_with_ten_credits()
  expect tab.texts(css(".next-steps > p, .next-steps li h3")) == [
    "Keep going to World Art, but that alone doesn't make you full time. The first step here can't wait.",
    "See the International Office now",
    "Find a way to reach full time",
  ]
}

test "exactly twelve credits with the course bring no such warning" {
  tab = open_after(["Noor", "Drop Choir"])
  expect verdict(tab) == "No"
  expect tab.texts(css(".verdict dd"))[..2] == ["11 of 12 needed", "12 if you keep it"]
  expect not tab.has_text(css("main"), "already")
  expect steps_and_asides(tab) == ["Find a way to stay full time"]
}

test "a replacement that only adds a request can be done without" {
  tab = open_after(["Sofia", "Add Directed Research"])
  expect verdict(tab) == "Ask first" and figures(tab)[0] == "18 of 12 needed"
  expect unapproved(tab) == ["Ask for consent to join Directed Research"]
  expect step_days(tab) == ["Ask by 23 March 2027", "Form due 26 March 2027"]
  expect tab.texts(css(".verdict footer p")) == [
    "There's a way that needs no approval: drop it without a replacement. The last day to start that way is 16 April 2027.",
  ]
}

test "a final-term exception doesn't cover a drop that adds a term" {
  tab = open_after(["Noor", "Drop Senior Seminar", "Final term"])
  expect verdict(tab) == "No" and figures(tab)[1..] == ["14 May 2028", "349 days short"]
  expect tab.has_text(
    css(".because"),
    "You'd be under full time, and the exception that you chose doesn't cover it.",
  )
  expect tab.has_text(css(".this-term"), "You'd be 4 short, and this wouldn't be your final term.")
  expect tab.texts(css(".verdict footer"))
    == ["No late-start course or summer session makes this drop safe without an approval."]
}
