import test_tabs { BrowserTab, css, open_tab }
import ../college/calendar { Season, Term }
import ../college/catalog { prerequisites }
import ../college/examples { mei }
import ../helpers { open_on }
import ../rules/question { Question }
import ../rules/student { Status, Student }

with test_tabs

fn list_class(tab: BrowserTab, course: Str) {
  tab.type("Add a course", course)
  tab.press("enter")
}

// The verdict, and the credits that count.
fn outcome(tab: BrowserTab) -> List<Text> {
  tab.texts(css(".verdict .stamp, .verdict dl > div:first-child .figure"))
}

// A verdict, a preview or a message.
const any_answer = ".verdict, .pill, blockquote"

fn waiting_for(tab: BrowserTab) -> List<Text> { tab.texts(css(".waiting b")) }

test "there's no answer until she says which section a newly listed class is" {
  tab = open_tab("/")
  tab.click("Sofia")
  tab.click("Remove Ethics")
  list_class(tab, "ethics")
  tab.click("Drop Statistics")
  for _ in 0..2 {
    expect tab.count(css(any_answer)) == 0 and waiting_for(tab) == ["Ethics"]
    expect not tab.is_checked("Ethics is in person") and not tab.is_checked("Ethics is online")
    tab.reload()
  }

  tab.click("Ethics is in person")
  expect outcome(tab) == ["Yes", "14 of 12 needed"]
  tab.click("Ethics is online")
  expect outcome(tab) == ["No", "11 of 12 needed"]
}

test "the answer waits for the section of the class to drop too, and for hers alone" {
  tab = open_tab("/")
  tab.click("Remove Statistics")
  list_class(tab, "statistics")
  tab.click("Drop Statistics")
  expect tab.count(css(any_answer)) == 0 and waiting_for(tab) == ["Statistics"]

  tab.click("Sofia")
  expect tab.is_checked("Statistics is in person") and outcome(tab) == ["Yes", "14 of 12 needed"]
  tab.click("Mei")
  expect not tab.is_checked("Statistics is in person") and waiting_for(tab) == ["Statistics"]
}

test "a class that it's waiting for is named even beside a problem in her record" {
  tab = open_tab("/")
  tab.click("Remove World Art")
  list_class(tab, "ethics")
  tab.click("Edit record")
  tab.type("This term", "Fall")
  tab.click("Save record")
  expect tab.texts(css(".no-answer li"))
    == ["Algorithms doesn't run in Fall 2027.", "Ethics: are you taking it in person or online?"]
}

// Opens the page on a student who is in Choir, might drop it, and is ready for this course.
fn ready_for(course: Course) -> BrowserTab {
  season = if course.runs_in(:spring) { Season.spring } else { :fall }
  var courses = Map.of(prerequisites(course), earlier => (earlier, Status.passed))
  courses[:mus_105] = :in_person
  student = Student { ..mei(), term: Term { year: 2027, season }, courses }
  open_on(Question { student, dropped: :mus_105 })
}

test "listing a course holds back the answer just when there's something to ask about it" {
  set_time_limit(120s)
  course = each(Course.all.filter(other => other != :mus_105))
  tab = ready_for(course)
  list_class(tab, course.label())
  expect tab.is_visible("Remove {course.title}")

  is_asked = course.sections == :either
  expect tab.is_visible(css(any_answer)) == not is_asked
  expect waiting_for(tab) == if is_asked { [course.title] } else { [] }
}
