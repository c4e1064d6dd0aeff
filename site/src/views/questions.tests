import test_tabs { BrowserTab, css, open_tab }
import ../college/calendar { Season, Term }
import ../college/catalog { late_start, prerequisites }
import ../college/examples { mei }
import ../page_helpers {
  any_answer, class_field, day_field, list_class, open_after, open_on, toggle_in_record,
  type_in_record, unapproved,
}
import ../rules/question { Question }
import ../rules/student { Status, Student }

with test_tabs

fn verdict_and_credits(tab: BrowserTab) -> List<Text> {
  tab.texts(css(".verdict .stamp, .verdict dl > div:first-child .figure"))
}

fn waiting_for(tab: BrowserTab) -> List<Text> { tab.texts(css(".waiting b")) }

test "there's no answer until she says which section a newly listed class is" {
  tab = open_after(["Sofia", "Remove Ethics"])
  list_class(tab, "ethics")
  tab.click("Drop Statistics")
  for _ in 0..2 {
    expect tab.count(css(any_answer)) == 0 and waiting_for(tab) == ["Ethics"]
    expect not tab.is_checked("Ethics is in person") and not tab.is_checked("Ethics is online")
    tab.reload()
  }

  tab.click("Ethics is in person")
  expect verdict_and_credits(tab) == ["Yes", "14 of 12 needed"]
  tab.click("Ethics is online")
  expect verdict_and_credits(tab) == ["No", "11 of 12 needed"]
}

test "the answer waits for the section of the class to drop too, and for hers alone" {
  tab = open_after(["Remove Statistics"])
  list_class(tab, "statistics")
  tab.click("Drop Statistics")
  expect tab.count(css(any_answer)) == 0 and waiting_for(tab) == ["Statistics"]

  tab.click("Sofia")
  expect tab.is_checked("Statistics is in person")
    and verdict_and_credits(tab) == ["Yes", "14 of 12 needed"]
  tab.click("Mei")
  expect not tab.is_checked("Statistics is in person") and waiting_for(tab) == ["Statistics"]
}

test "a class that it's waiting for is named even beside a problem in her record" {
  tab = open_after(["Remove World Art"])
  list_class(tab, "ethics")
  type_in_record(tab, "This term", "Fall")
  expect tab.texts(css(".no-answer li"))
    == ["Algorithms doesn't run in Fall 2027.", "Ethics: are you taking it in person or online?"]
}

fn mei_listing_web_studio() -> BrowserTab {
  tab = open_after(["Remove World Art"])
  list_class(tab, "web studio")
  tab.click("Drop Research Writing")
  tab
}

test "a listed course that needs consent is hers only once she says that she's enrolled" {
  tab = mei_listing_web_studio()
  expect tab.count(css(any_answer)) == 0 and waiting_for(tab) == ["Web Studio"]

  tab.click("Yes, I'm enrolled in Web Studio")
  expect verdict_and_credits(tab) == ["Yes", "13 of 12 needed"]
  for is_printing in [false, true] {
    tab.set_printing(is_printing)
    expect tab.texts(css(".verdict .premise"))
      == ["This answer takes you as enrolled in Web Studio, as you said."]
  }
}

test "if she isn't enrolled, it leaves her list and can be tried as a replacement" {
  tab = mei_listing_web_studio()
  tab.click("No, I'm not enrolled in Web Studio")
  expect tab.count("Remove Web Studio") == 0
    and verdict_and_credits(tab) == ["No", "10 of 12 needed"]
  expect tab.has_text(css(".turned-away"), "Web Studio is off your list")
  expect tab.attribute("Possible replacements", "href") == "#replacements"

  tab.click("Add Web Studio")
  expect verdict_and_credits(tab) == ["Ask first", "13 of 12 needed"]
  expect unapproved(tab) == ["Ask for consent to join Web Studio"]
  expect tab.count(css(".premise, .turned-away p")) == 0
}

test "she isn't sent to the replacements after the last day to join" {
  tab = mei_listing_web_studio()
  tab.type(day_field, "2027-03-27")
  tab.click("No, I'm not enrolled in Web Studio")
  expect tab.texts(css(".turned-away"))
    == ["Web Studio is off your list. The last day to join a late start was 26 March 2027."]
}

test "the answer waits for a course that needs consent, even if it's the one to drop" {
  tab = mei_listing_web_studio()
  tab.click("Drop Web Studio")
  expect tab.count(css(any_answer)) == 0 and waiting_for(tab) == ["Web Studio"]
  tab.click("No, I'm not enrolled in Web Studio")
  expect tab.is_visible("Which course might you drop?")
  expect tab.has_text(css(".turned-away"), "Possible replacements, which come with your answer.")
}

fn reload_and_save_record(tab: BrowserTab) {
  tab.reload()
  toggle_in_record(tab, "This is my first term at the college")
}

test "open questions outlast a reload and a save of her record, and so do her answers" {
  tab = mei_listing_web_studio()
  tab.click("Remove Databases")
  list_class(tab, "ethics")
  reload_and_save_record(tab)
  expect tab.count(css(any_answer)) == 0 and waiting_for(tab) == ["Web Studio", "Ethics"]

  tab.click("Ethics is online")
  tab.click("Yes, I'm enrolled in Web Studio")
  reload_and_save_record(tab)
  expect tab.is_checked("Ethics is online")
    and verdict_and_credits(tab) == ["Yes", "13 of 12 needed"]
}

test "a class that's removed or marked as passed is asked about afresh when it's listed again" {
  tab = mei_listing_web_studio()
  tab.click("Yes, I'm enrolled in Web Studio")
  tab.click("Remove Web Studio")
  for _ in 0..2 { toggle_in_record(tab, "CS 250 Databases") }

  list_class(tab, "web studio")
  list_class(tab, "databases")
  expect waiting_for(tab) == ["Web Studio", "Databases"]
}

test "a question that's opened in one tab holds back the answer in another" {
  other = open_tab("/")
  tab = mei_listing_web_studio()
  expect other.count(css(any_answer)) == 0
  other.click("Yes, I'm enrolled in Web Studio")
  expect verdict_and_credits(tab) == ["Yes", "13 of 12 needed"]
}

// The new row appears about where the option was.
test "a double click on a course to list doesn't go on to answer for her" {
  tab = open_after(["Remove World Art"])
  tab.type(class_field, "web studio")
  tab.point_at(css("[role=option]"), 40.0, 25.0)
  tab.double_click(css("[role=option]"))
  expect waiting_for(tab) == ["Web Studio"]
}

// Opens the page on a student who is in Choir, might drop it, and is ready for this course.
fn ready_for(course: Course) -> BrowserTab {
  season = if course.runs_in(:spring) { Season.spring } else { :fall }
  var courses = Map.of(prerequisites(course), earlier => (earlier, Status.passed))
  courses[:mus_105] = :in_person
  student = Student { ..mei(), term: Term { year: 2027, season }, courses }
  open_on(Question { student, dropped: :mus_105 })
}

test "listing a course holds back the answer just when there's something to ask about it" {
  set_time_limit(120s)
  course = each(Course.all.filter(other => other != :mus_105))
  tab = ready_for(course)
  list_class(tab, course.code)
  expect tab.is_visible("Remove {course.title}")

  is_asked = course.sections == :either or late_start(course) == :by_consent
  expect tab.is_visible(css(any_answer)) == not is_asked
  expect waiting_for(tab) == if is_asked { [course.title] } else { [] }
}
