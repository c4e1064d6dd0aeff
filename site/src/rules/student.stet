// A student's record: what she has passed, what she's taking, and how long she may stay.
import json { Json }
import time
import ../college/calendar { Term }
import ../college/catalog { Course, Credits, late_start, prerequisites }
import ../college/majors { Major }
import ../college/policy { term_limit }
import ./load { Class, total_credits }
import ./plan { Standing }

pub type Year = Int where 2000 <= it <= 2099, "Give a year from 2000 to 2099."

pub type OtherCredits = Credits
  where 0 <= it <= 150 and it.units % 5 == 0, "Give whole or half credits, from 0 to 150."

// A class is `listed` while she has said only that she's taking it. It's `admitted` if it needs
// consent and she has said that she's already enrolled. Such a course has just one section.
pub type Status = passed | listed | in_person | online | admitted
pub Status is Json

// A course has just one status, so it can't be counted twice, or be both passed and in progress.
// `other_credits` are those that she has earned outside the catalog.
pub data Student {
  major: Major,
  term: Term,
  is_first_term: Bool,
  stay_ends: time.Date,
  other_credits: OtherCredits,
  courses: Map<Course, Status>,
} where term.season != :summer and 2000 <= term.year <= 2099

pub Student is Json

// Why her entries can't be answered as they stand. The first two are a stay that's over too soon,
// and the rest are classes that the college wouldn't have let her enroll in.
pub type Problem =
  | stay_ends_before_term
  | stay_ends_before_day(time.Date)
  | not_running(Course)
  | lacks_prerequisite(Course, Course)
  | over_limit(Credits)

// What she has yet to say about a class that she has listed.
pub type Unknown = section | consent

pub fn Student.passed(self) -> List<Course> {
  claim every course: Course { result.has(course) == (@courses.get(course) == :passed) }
  claim result.all_distinct(course => course)

  @courses.keys().filter(course => @courses.get(course) == :passed)
}

// This term's courses, in the order that she listed them.
pub fn Student.taking(self) -> List<Course> {
  claim every course: Course { result.has(course) == @is_taking(course) }
  claim result.all_distinct(course => course)

  @courses.keys().filter(course => @is_taking(course))
}

pub fn Student.classes(self) -> List<Class> {
  claim result.map(class => class.course) == @taking()
  claim every class in result { class.is_online == @attends_online(class.course) }

  @taking().map(course => @class_in(course))
}

// A course that's only online is online, whatever the record says.
pub spec fn Student.attends_online(self, course: Course) -> Bool {
  match course.sections {
    :online => true
    :campus | :either => @courses.get(course) is some(:online)
  }
}

pub fn Student.class_in(self, course: Course) -> Class {
  claim result.course == course and result.is_online == @attends_online(course)

  Class { course, is_online: @courses.get(course) == :online or course.sections == :online }
}

pub fn Student.is_taking(self, course: Course) -> Bool {
  claim result == (@courses.has(course) and @courses.get(course) != :passed)

  @courses.get(course) is some(:listed | :in_person | :online | :admitted)
}

// She has said which section she's in, or there's only one.
pub spec fn Student.has_known_section(self, course: Course) -> Bool {
  course.sections != :either or @courses.get(course) is some(:in_person | :online)
}

// She has said that she's already enrolled, or the course needs nobody's consent.
pub spec fn Student.has_known_place(self, course: Course) -> Bool {
  late_start(course) != :by_consent or @courses.get(course) == :admitted
}

pub fn Student.unknown_about(self, course: Course) -> Unknown? {
  claim (result is none) == (@has_known_section(course) and @has_known_place(course))

  if course.sections == :either and @courses.get(course) is not some(:in_person | :online) {
    return :section
  }

  if late_start(course) == :by_consent and @courses.get(course) != :admitted { return :consent }
  none
}

// The classes that an answer has to wait for.
pub fn Student.unsettled(self) -> List<Course> {
  claim every course: Course {
    result.has(course)
      == (@is_taking(course) and not (@has_known_section(course) and @has_known_place(course)))
  }

  @taking().filter(course => @unknown_about(course) is not none)
}

// The classes that need consent, and are hers only because she says that she's enrolled.
pub fn Student.admitted_to(self) -> List<Course> {
  claim every course: Course { result.has(course) == (@courses.get(course) == :admitted) }

  @taking().filter(course => @courses.get(course) == :admitted)
}

pub fn Student.earned(self) -> Credits {
  claim result == @other_credits + @passed().sum(course => course.credits)

  total_credits(@passed()) + @other_credits
}

// The course runs this term, and she passed all of its prerequisites in earlier ones.
pub spec fn Student.is_ready_for(self, course: Course) -> Bool {
  course.runs_in(@term.season)
    and every earlier in prerequisites(course) { @courses.get(earlier) == :passed }
}

// Whether she could join this course this term, if she had room for it.
pub fn Student.can_join(self, course: Course) -> Bool {
  claim result == (@courses.get(course) is none and @is_ready_for(course))

  not @courses.has(course) and course.is_open(@term.season, @passed())
}

// Where she'll stand if these are the courses that she finishes this term.
pub fn Student.standing_after(self, finished: [Course]) -> Standing {
  claim result.major == @major and result.term == @term
  claim every course: Course {
    result.passed.has(course) == (@courses.get(course) == :passed or finished.has(course))
  }

  // Every course counts in full toward the degree, online or not, and none counts twice.
  claim result.credits == @earned() + finished.sum(course => course.credits)
  claim result.credits == @other_credits + result.passed.sum(course => course.credits)
  claim if finished.all_distinct(course => course)
      and finished.all(course => @courses.get(course) != :passed) {
    result.passed.all_distinct(course => course)
  }

  passed = @passed() + finished
  Standing { major: @major, term: @term, credits: total_credits(passed) + @other_credits, passed }
}

pub spec fn has_passed_the_same(one: Student, other: Student) -> Bool {
  every course: Course {
    (one.courses.get(course) == :passed) == (other.courses.get(course) == :passed)
  }
}

pub spec fn have_same_details(one: Student, other: Student) -> Bool {
  identical(one, Student { ..other, courses: one.courses })
}

// The form for her record would show these two alike.
pub spec fn look_alike(one: Student, other: Student) -> Bool {
  have_same_details(one, other) and has_passed_the_same(one, other)
}

// A form that was saved. `opened` is the record that it began with, and is none for a blank form.
pub data Amendment { opened: Student?, entered: Student }

// Makes just the changes that she made in the form, since this record may be newer than the one
// that it opened with. Like the form's, the result has her details and her passes, and no classes.
pub fn Student.amended(self, form: Amendment) -> Student {
  claim every course: Course { not result.is_taking(course) }

  // If nothing was saved meanwhile she gets what she entered, and an untouched form undoes nothing.
  claim if form.opened is some(was) and look_alike(was, self) { look_alike(result, form.entered) }
  claim if form.opened is some(was) and look_alike(was, form.entered) { look_alike(result, self) }

  (opened, entered) = (form.opened, form.entered)
  Student {
    major: latest(opened?.major, entered.major, @major),
    term: latest(opened?.term, entered.term, @term),
    is_first_term: latest(opened?.is_first_term, entered.is_first_term, @is_first_term),
    stay_ends: latest(opened?.stay_ends, entered.stay_ends, @stay_ends),
    other_credits: latest(opened?.other_credits, entered.other_credits, @other_credits),
    courses: latest_passes(opened?.passed() else [], entered.passed(), @passed()),
  }
}

fn latest_passes(opened: [Course], entered: [Course], saved: [Course]) -> Map<Course, Status> {
  claim every course: Course {
    is_touched = opened.has(course) != entered.has(course)
    is_passed = if is_touched { entered.has(course) } else { saved.has(course) }
    result.get(course) == if is_passed { some(Status.passed) } else { none }
  }

  kept = saved.filter(course => entered.has(course) or not opened.has(course))
  ticked = entered.filter(course => not opened.has(course))
  Map.of(kept + ticked, course => (course, Status.passed))
}

fn latest<T: Equal + Copy>(opened: T?, entered: T, saved: T) -> T {
  if opened == entered { saved } else { entered }
}

pub fn Student.problems_with(self, taken: [Course]) -> List<Problem> {
  claim result.is_empty()
    == (@stay_ends > @term.previous().last_day()
      and taken.all(course => @is_ready_for(course))
      and taken.sum(course => course.credits) <= term_limit)

  var problems = List<Problem>()
  for at, course in taken {
    // The prover can find this by itself, but takes several times as long.
    invariant problems.is_empty() == taken[..at].all(done => @is_ready_for(done))

    if not course.runs_in(@term.season) { problems.push(:not_running(course)) }
    for earlier in prerequisites(course) {
      if @courses.get(earlier) != :passed { problems.push(:lacks_prerequisite(course, earlier)) }
    }
  }

  enrolled = total_credits(taken)
  if enrolled > term_limit { problems.push(:over_limit(enrolled)) }

  // This is the most urgent, so it goes first.
  if @stay_ends <= @term.previous().last_day() { problems.insert(0, :stay_ends_before_term) }
  problems
}
