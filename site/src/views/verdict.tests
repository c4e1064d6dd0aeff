import test_tabs { BrowserTab, css }
import ../page_helpers { figures, open_after, steps_and_asides, verdict }

with test_tabs

fn mei_with_ten_credits() -> BrowserTab { open_after(["Statistics is online", "Drop World Art"]) }

test "if she's under full time even with the course, she's told so whatever the verdict" {
  tab = mei_with_ten_credits()
  for (control, stamp, credits) in [
    ("None of these", "No", 10),
    ("Illness or injury", "Ask first", 10),
    ("Add Public Speaking", "Yes, if…", 13),
  ] {
    tab.click(control)
    for is_printing in [true, false] {
      tab.set_printing(is_printing)
      expect verdict(tab) == stamp
      expect figures(tab)[0] == "{credits} of 12 needed"
      expect tab.texts(css(".verdict .already-under")) == [
        "You're under full time already: only 10 of your credits count, and you need 12. Keeping World Art doesn't fix that.",
      ]
      expect steps_and_asides(tab)[0] == "See the International Office now"
      expect tab.has_text(
        css("blockquote"),
        "I am under full time already: even with this course, only 10 of my credits count.",
      )
    }
  }

  expect tab.texts(css(".because"))
    == ["You'd become a full-time student. Graduation fits your permitted stay."]
}

test "she isn't told to stay full time, or just to keep going, when she's already under" {
  tab = mei_with_ten_credits()
  expect tab.texts(css(".next-steps > p, .next-steps li h3")) == [
    "Keep going to World Art, but that alone doesn't make you full time. The first step here can't wait.",
    "See the International Office now",
    "Find a way to reach full time",
  ]
}

test "exactly twelve credits with the course bring no such warning" {
  tab = open_after(["Noor", "Drop Choir"])
  expect verdict(tab) == "No"
  expect tab.texts(css(".verdict dd"))[..2] == ["11 of 12 needed", "12 if you keep it"]
  expect not tab.has_text(css("main"), "already")
  expect steps_and_asides(tab) == ["Find a way to stay full time"]
}
