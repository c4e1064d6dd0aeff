import test_tabs { BrowserTab, css, open_tab }

with test_tabs

fn list_class(tab: BrowserTab, course: Str) {
  tab.type("Add a course", course)
  tab.press("enter")
}

// The verdict, and the credits that count.
fn outcome(tab: BrowserTab) -> List<Text> {
  tab.texts(css(".verdict .stamp, .verdict dl > div:first-child .figure"))
}

// A verdict, a preview or a message.
const any_answer = ".verdict, .pill, blockquote"

fn waiting_for(tab: BrowserTab) -> List<Text> { tab.texts(css(".waiting b")) }

test "there's no answer until she says which section a newly listed class is" {
  tab = open_tab("/")
  tab.click("Sofia")
  tab.click("Remove Ethics")
  list_class(tab, "ethics")
  tab.click("Drop Statistics")
  for _ in 0..2 {
    expect tab.count(css(any_answer)) == 0 and waiting_for(tab) == ["Ethics"]
    expect not tab.is_checked("Ethics is in person") and not tab.is_checked("Ethics is online")
    tab.reload()
  }

  tab.click("Ethics is in person")
  expect outcome(tab) == ["Yes", "14 of 12 needed"]
  tab.click("Ethics is online")
  expect outcome(tab) == ["No", "11 of 12 needed"]
}
