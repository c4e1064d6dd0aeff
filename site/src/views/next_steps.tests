import test_tabs { BrowserTab, css, open_tab }

with test_tabs

fn steps(tab: BrowserTab) -> List<Text> { tab.texts(css(".next-steps li h3")) }

test "a no has no step that drops the course" {
  tab = open_tab("/")
  expect steps(tab)
    == ["Find a way to stay full time", "Request an extension of your stay to 14 May 2030"]
}

test "every approval comes before the drop, and none is shown as granted" {
  tab = open_tab("/")
  tab.click("Illness or injury")
  tab.click("Remove Statistics")
  tab.click("Add Web Studio")
  expect steps(tab) == [
    "See the International Office now",
    "Ask for consent to join Web Studio",
    "Request a reduced course load for illness or injury",
    "Request an extension of your stay to 14 May 2030",
    "Swap Algorithms for Web Studio",
  ]
  expect tab.texts(css(".next-steps .pill")) == List.filled(3, Text("Not approved yet"))
  expect tab.texts(css(".verdict h2")) == ["Don't drop Algorithms until you have 3 approvals."]
}

test "a yes lists what it depends on, and nothing to request" {
  tab = open_tab("/")
  tab.click("Try it")
  expect steps(tab) == ["Reserve your place in Summer 2027", "Swap Algorithms for Public Speaking"]
  expect tab.count(css(".next-steps .pill")) == 0
}

test "the copied message has her figures and her request" {
  tab = open_tab("/")
  tab.click("Noor")
  tab.click("Final term")
  tab.click("Copy message")
  expect tab.copied() == """
    Dear International Office,

    I study Economics, and I am thinking of dropping SPAN 101 Spanish I in Spring 2027. My credits that count would be 8, of the 12 needed. I could graduate on 14 May 2027, and my permitted stay ends on 31 May 2027.

    I would like to request a reduced course load for a final term.

    I will stay in the course until I hear from you in writing.

    Thank you,
    """
  expect tab.is_visible("Message copied")
}

test "a request for an extension gives both dates, and only the credits that count" {
  tab = open_tab("/")
  tab.click("Add Public Speaking")
  expect tab.has_text(css(".next-steps ol"), "you'd have to leave by 31 May 2029")
  message = tab.texts(css("blockquote"))[0]
  expect message.contains("I would add Public Speaking in its place.")
  expect message.contains("My credits that count would be 12, of the 12 needed.")
  expect message.contains("I would like to request an extension of my stay to 14 May 2030.")
}

test "a message about a no still says which replacement waits for consent" {
  tab = open_tab("/")
  tab.click("Remove Statistics")
  tab.click("Add Web Studio")
  expect tab.has_text(
    css("blockquote"),
    "I still need the instructor's consent to join CS 295 Web Studio. I understand that I cannot drop it",
  )
}
