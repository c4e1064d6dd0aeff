// What each part of the page says once she has ticked a request as sent.
import test_tabs { BrowserTab, css, open_tab, wait }
import ../helpers { date }
import ../page_helpers {
  click_each, day_field, day_sent_field, double_click_in_place, headline, is_for, leave_field,
  missed, open_after, open_on, request_days, start_clock_at, store_text, stored_text, tick_for,
  tickable, type_in_record, type_keys, verdict, verdict_on,
}
import ../people { Person, first_question }
import ../rules/question { Question }

with test_tabs

const reduced_load = tick_for("a reduced load")
const extension = tick_for("an extension")
const late_drop = tick_for("a late drop")
const consent = tick_for("consent to join Web Studio")

fn has_left(tab: BrowserTab, days: Int, until: Str) -> Bool {
  tab.has_text(css(".time-left"), "Your last day to start is {until} 2027, with {days} days left.")
}

fn sent(day: Str, expected: Str) -> Text {
  "Sent on {day} 2027, answer expected by {expected} 2027"
}

test "Amara's request in October keeps her in time until her form is due" {
  tab = open_after(["Amara", "First-term difficulty", reduced_load])
  tab.reload()
  expect verdict(tab) == "Ask first" and tab.is_checked(reduced_load)
  expect request_days(tab) == [sent("4 October", "14 October")] and has_left(tab, 46, "19 November")
  expect tab.texts(css(".next-steps .pill")) == ["Not approved yet"]

  for (day, is_chased) in [("2027-10-14", false), ("2027-10-15", true)] {
    tab.type(day_field, day)
    expect tab.has_text(css(".next-steps ol"), "chase it") == is_chased
  }

  expect verdict_on(tab, "2027-11-10") == "Ask first" and has_left(tab, 9, "19 November")
  expect tab.texts(css(".next-steps .pill")) == ["Not approved yet"]
  expect verdict_on(tab, "2027-11-20") == "No"
  expect missed(tab).contains("was 19 November 2027. That was the last day to drop.")
}

test "a mark is kept while she tries other grounds or another course, until Reset" {
  set_time_limit(120s)
  tab = open_after(["Amara", "First-term difficulty", reduced_load])
  tab.type(day_field, "2027-11-10")
  tab.click("Illness or injury")
  expect verdict(tab) == "Ask first" and not tab.is_checked(reduced_load)
  expect request_days(tab) == ["Ask by 3 December 2027", "Ask by 7 December 2027"]

  click_each(tab, ["First-term difficulty", "Drop Academic Writing"])
  expect verdict(tab) == "No" and headline(tab).contains("too late")
  expect tab.texts(css("#preview-math_121")) == ["Ask first"]
  tab.click("Drop Calculus I")
  expect request_days(tab) == [sent("4 October", "14 October")]

  click_each(tab, ["Reset", "First-term difficulty"])
  expect request_days(tab) == ["Ask by 9 November 2027"] and not tab.is_checked(reduced_load)
}

test "an extension that Mei sent in time spares her a late drop" {
  tab = open_after(["Illness or injury", extension])
  expect request_days(tab) == ["Ask by 6 April 2027", sent("1 March", "22 March")]
  expect has_left(tab, 36, "6 April")

  two_approvals = "Don't drop Algorithms until you have 2 approvals."
  expect verdict_on(tab, "2027-03-27") == "Ask first" and has_left(tab, 10, "6 April")
  expect tab.is_visible(two_approvals) and not tab.has_text(css("main"), "late drop")
  tab.click(reduced_load)
  expect verdict(tab) == "Ask first" and has_left(tab, 20, "16 April")
  expect tab.is_visible(two_approvals)
}

test "a late drop that Sofia has sent lasts until the last day of term" {
  tab = open_after(["Sofia", "Illness or injury"])
  tab.type(day_field, "2027-04-17")
  tab.click(late_drop)
  expect request_days(tab) == [sent("17 April", "1 May")]
  expect verdict_on(tab, "2027-05-14") == "Ask first" and has_left(tab, 0, "14 May")
  expect verdict_on(tab, "2027-05-15") == "No"
}

test "a mark after her day is ignored, and unticking asks first" {
  tab = open_after(["Drop Research Writing", "Add Web Studio"])
  tab.type(day_field, "2027-03-23")
  tab.click(consent)
  expect request_days(tab) == [sent("23 March", "26 March")]
  tab.type(day_field, "2027-03-22")
  expect request_days(tab) == ["Ask by 23 March 2027"] and not tab.is_checked(consent)
  expect verdict_on(tab, "2027-03-24") == "Ask first" and has_left(tab, 2, "26 March")
  expect tab.is_visible("These figures hold only if you get consent to join Web Studio.")

  before = stored_text(tab)
  tab.click(consent)
  if each(true, false) { tab.click("Leave as sent") } else { tab.press("escape") }
  expect tab.is_checked(consent) and stored_text(tab) == before
  tab.click(consent)
  tab.click("Mark as not sent")
  expect verdict(tab) == "No" and headline(tab).contains("too late")
}

fn own_record_like_meis() -> BrowserTab {
  open_on(Question { ..first_question(:mei), dropped: :stat_200, exception: :medical })
}

test "her own mark is for today, whatever day she picked, and is hers alone" {
  tab = own_record_like_meis()
  tab.type(day_field, "2027-03-10")
  tab.click(reduced_load)
  expect request_days(tab) == [sent("1 March", "11 March")]
  tab.close()

  wait(24h * 40)
  later = open_tab("/")
  expect is_for(later, "10 April 2027") and has_left(later, 6, "16 April")
  expect later.is_visible("Don't drop Statistics until you have 1 approval.")
  click_each(later, ["Mei", "Drop Statistics", "Illness or injury"])
  expect request_days(later) == ["Ask by 6 April 2027"]
}

test "a change of term clears her marks, even if she changes it back" {
  tab = own_record_like_meis()
  tab.click(reduced_load)
  for year in ["2028", "2027"] { type_in_record(tab, "Year", year) }

  expect request_days(tab) == ["Ask by 6 April 2027"]
}

test "a tick is for the request that she saw, even if another tab has chosen another course" {
  tab = open_after(["Illness or injury"])
  saved = stored_text(tab) else panic("nothing was saved")
  elsewhere = saved.replace(`"dropped":"cs_240"`, `"dropped":"stat_200"`)
  store_text(tab, elsewhere, is_heard: false)
  tab.click(reduced_load)
  expect tab.is_checked("Drop Statistics") and not tab.is_checked(reduced_load)
  tab.click("Drop Algorithms")
  expect tab.is_checked(reduced_load)
}

test "unticking is for the student whom she asked about, even if another tab has turned away" {
  tab = open_after(["Illness or injury", reduced_load, "Noor", "Final term", reduced_load, "Mei"])
  other = open_tab("/")
  tab.click(reduced_load)
  other.click("Noor")
  tab.click("Mark as not sent")
  expect tab.is_checked("Final term") and tab.is_checked(reduced_load)
  tab.click("Mei")
  expect not tab.is_checked(reduced_load)
}

// Her extension then needs no late drop, so that step goes and the others move up.
test "a double click marks just the one request" {
  tab = open_on(Question { ..first_question(:mei), exception: :medical })
  tab.type(day_field, "2027-03-27")
  tab.focus(extension)
  double_click_in_place(tab, extension)
  tab.reload()
  expect request_days(tab) == ["Ask by 6 April 2027", sent("1 March", "22 March")]
}

// The paragraph of her message that has her requests.
fn asks(tab: BrowserTab) -> Text {
  tab.click("Copy message")
  (tab.copied() else panic("nothing was copied")).split_text("\n\n").list()[2]
}

const sent_for_extension = "On 1 March 2027, I sent my request for an extension of my stay to 14 May 2030. It is not approved yet."

test "her message says when she sent a request, and still asks for the others" {
  tab = open_after(["Illness or injury", extension])
  expect asks(tab)
    == "I would like to request a reduced course load for illness or injury. {sent_for_extension}"
  expect tab.has_text(css("blockquote"), "I will stay in the course until I hear from you")
  expect tab.has_text(css(".this-term"), "You can ask for an exception")
  tab.click(reduced_load)
  expect not tab.has_text(css("blockquote"), "I would like")
  expect tab.has_text(css(".this-term"), "You've asked for an exception, but you don't have one")
}

test "the message for a no says what she sent too, even once she's too late" {
  tab = open_after([extension])
  expect asks(tab).starts_with("{sent_for_extension} I understand that I cannot drop it")
  expect verdict_on(tab, "2027-04-17") == "No" and tab.is_checked(extension)
  expect asks(tab).starts_with("{sent_for_extension} I understand that I am too late")
}

test "she's told why, if a replacement makes her form due before an answer is expected" {
  tab = open_after(["Illness or injury"])
  tab.type(day_field, "2027-03-20")
  click_each(tab, [extension, "Add Public Speaking"])
  expect verdict(tab) == "No"
    and missed(tab)
      == "Your last day to start was 5 March 2027. It takes 21 days to get an extension, and you'd need it by 26 March 2027, the last day to join a late start. You sent your request on 20 March 2027, so its answer isn't expected until 10 April 2027. See the International Office."
}

test "a stay isn't taken as extended because she has sent for that" {
  var question = first_question(:mei).about(:arth_110)
  question.student.stay_ends = date("2027-03-22")
  tab = open_on(question, who: :mei)
  proviso = "That holds only if you get the extension"
  expect not tab.has_text(css(".time-left"), proviso)
  tab.click(extension)
  expect has_left(tab, 46, "16 April") and tab.has_text(css(".time-left"), proviso)
  expect verdict_on(tab, "2027-03-22") == "Ask first"
  expect verdict_on(tab, "2027-03-23") == "" and tab.is_visible(css(".no-answer"))
}

const reduced_load_day = day_sent_field("a reduced load")
const extension_day = day_sent_field("an extension")

fn ticks(tab: BrowserTab) -> Int { tab.count(css(".next-steps [type=checkbox]")) }

fn change_day(tab: BrowserTab, field: Str, keys: Str) {
  type_keys(tab, field, keys)
  leave_field(tab)
}

test "she can say that she sent her request earlier, though she first looks when it's too late" {
  set_time_limit(120s)
  start_clock_at("2027-11-10T12:00:00Z")
  tab = open_on(Question { ..first_question(:amara), exception: :first_term })
  expect verdict(tab) == "No" and headline(tab).contains("too late") and ticks(tab) == 1
  tab.click(reduced_load)
  expect verdict(tab) == "No" and request_days(tab) == [sent("10 November", "20 November")]

  change_day(tab, reduced_load_day, "11112027")
  expect tab.texts(css(".not-taken"))
    == ["Your date wasn't taken, as it's after today. It's still 10 November 2027."]
  expect verdict(tab) == "No" and tab.value(reduced_load_day) == "2027-11-10"

  change_day(tab, reduced_load_day, "11092027")
  expect verdict(tab) == "Ask first" and request_days(tab) == [sent("9 November", "19 November")]
  expect has_left(tab, 9, "19 November") and tab.count(css(".not-taken, .chase")) == 0

  change_day(tab, reduced_load_day, "10042027")
  for step in 0..3 {
    if step == 1 { tab.reload() }
    if step == 2 { change_day(tab, reduced_load_day, "09312027") }
    expect verdict(tab) == "Ask first" and request_days(tab) == [sent("4 October", "14 October")]
    expect tab.has_text(css(".next-steps ol"), "chase it")
    expect tab.has_text(css("blockquote"), "On 4 October 2027, I sent my request")
    expect tab.is_visible(css(".not-taken")) == (step == 2)
  }
}

test "she can take back a mistaken tick once she's too late" {
  tab = open_after(["Amara", "First-term difficulty", reduced_load])
  expect verdict_on(tab, "2027-11-20") == "No"
  expect missed(tab).contains("Your last day to start was 19 November 2027.")
  for part in ["blockquote", ".timeline"] { expect tab.has_text(css(part), " sent ") }

  click_each(tab, [reduced_load, "Mark as not sent"])
  expect verdict(tab) == "No" and not tab.is_checked(reduced_load)
  expect missed(tab).contains("Your last day to start was 9 November 2027.")
  for part in ["blockquote", ".timeline"] { expect not tab.has_text(css(part), " sent ") }
}

test "an extension that she sent in March leaves her time for a late drop on 24 April" {
  start_clock_at("2027-04-24T12:00:00Z")
  tab = open_on(Question { ..first_question(:mei), exception: :medical })
  expect verdict(tab) == "No" and headline(tab).contains("too late")
  expect tickable(tab) == [
    "A late drop",
    "A reduced course load for illness or injury",
    "An extension of your stay to 14 May 2030",
  ]

  tab.click(extension)
  change_day(tab, extension_day, "03012027")
  expect tab.is_visible("Don't drop Algorithms until you have 3 approvals.")
  expect [late_drop, reduced_load, extension].map(tick => tab.is_checked(tick))
    == [false, false, true]
  expect request_days(tab)
    == ["Ask by 30 April 2027", "Ask by 4 May 2027", sent("1 March", "22 March")]
  expect verdict(tab) == "Ask first" and has_left(tab, 6, "30 April")
}

test "her own mark can't be dated after today, nor an example's after her day" {
  (who, last, why) = each(
    (Person.you, "1 March", "today"),
    (Person.mei, "10 March", "the day that this answer is for"),
  )

  tab = open_on(Question { ..first_question(:mei), day: date("2027-03-10") }, who: who)
  tab.click(extension)
  tab.type(extension_day, if who == :you { "2027-03-02" } else { "2027-03-11" })
  expect tab.texts(css(".not-taken"))
    == ["Your date wasn't taken, as it's after {why}. It's still {last} 2027."]
  tab.reload()
  expect request_days(tab)[0].starts_with("Sent on {last} 2027")
}

test "dating a mark doesn't bring back one that another tab has removed" {
  tab = open_after(["Illness or injury"])
  unmarked = stored_text(tab)
  tab.click(extension)
  store_text(tab, unmarked, is_heard: false)
  type_keys(tab, extension_day, "2")
  expect not tab.is_checked(extension) and stored_text(tab) == unmarked
}

test "a tick, its day and a refusal fit the narrowest phone" {
  tab = open_after(["Illness or injury", extension])
  tab.resize(320, 640)
  tab.type(extension_day, "2027-03-02")
  expect tab.is_visible(css(".not-taken")) and not tab.overflows_horizontally(css("html"))
}

test "a tick on the calendar's last day has no expected day, and can be taken back" {
  var question = Question { ..first_question(:mei), exception: :medical, day: date("9999-12-31") }
  question.student.stay_ends = date("9999-12-31")
  tab = open_on(question, who: :mei)
  tab.click(late_drop)
  expect request_days(tab) == ["Sent on 31 December 9999"]
  expect missed(tab).contains("You sent your request on 31 December 9999. See the")
  expect tab.texts(css(".timeline li")).last()
    == "31 December 9999 Your day Request sent for a late drop"
  click_each(tab, [late_drop, "Mark as not sent"])
  expect request_days(tab).is_empty()
}
