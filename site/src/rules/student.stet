// A student's record: what she has passed, what she's taking, and how long she may stay.
import json { Json }
import time
import ../college/calendar { Term }
import ../college/catalog { Course, Credits, prerequisites }
import ../college/majors { Major }
import ../college/policy { term_limit }
import ./load { Class, total_credits }
import ./plan { Standing }

pub type Year = Int where 2000 <= it <= 2099, "Give a year from 2000 to 2099."

pub type OtherCredits = Credits
  where 0 <= it <= 150 and it.units % 5 == 0, "Give whole or half credits, from 0 to 150."

pub type Status = passed | in_person | online
pub Status is Json

// A course has just one status, so it can't be counted twice, or be both passed and in progress.
// `other_credits` are those that she has earned outside the catalog.
pub data Student {
  major: Major,
  term: Term,
  is_first_term: Bool,
  stay_ends: time.Date,
  other_credits: OtherCredits,
  courses: Map<Course, Status>,
} where term.season != :summer and 2000 <= term.year <= 2099

pub Student is Json

// Something that the college wouldn't have let her enroll in, so the record must be mistaken.
pub type Problem = not_running(Course) | lacks_prerequisite(Course, Course) | over_limit(Credits)

pub fn Student.passed(self) -> List<Course> {
  claim every course: Course { result.has(course) == (@courses.get(course) == :passed) }

  @courses.keys().filter(course => @courses.get(course) == :passed)
}

// This term's courses, in the order that she listed them.
pub fn Student.taking(self) -> List<Course> {
  claim every course: Course { result.has(course) == @is_taking(course) }
  claim result.all_distinct(course => course)

  @courses.keys().filter(course => @is_taking(course))
}

pub fn Student.classes(self) -> List<Class> { @taking().map(course => @class_in(course)) }

// A course that's only online is online, whatever the record says.
pub fn Student.class_in(self, course: Course) -> Class {
  Class { course, is_online: @courses.get(course) == :online or course.sections == :online }
}

pub fn Student.is_taking(self, course: Course) -> Bool {
  @courses.get(course) is some(:in_person | :online)
}

pub fn Student.earned(self) -> Credits { total_credits(@passed()) + @other_credits }

// Whether she could join this course this term, if she had room for it.
pub fn Student.can_join(self, course: Course) -> Bool {
  not @courses.has(course) and course.is_open(@term.season, @passed())
}

// Where she'll stand if these are the courses that she finishes this term.
pub fn Student.standing_after(self, finished: [Course]) -> Standing {
  passed = @passed() + finished
  Standing { major: @major, term: @term, credits: total_credits(passed) + @other_credits, passed }
}

pub fn Student.problems_with(self, taken: [Course]) -> List<Problem> {
  var problems = List<Problem>()
  for course in taken {
    if not course.runs_in(@term.season) { problems.push(:not_running(course)) }
    for earlier in prerequisites(course) {
      if @courses.get(earlier) != :passed { problems.push(:lacks_prerequisite(course, earlier)) }
    }
  }

  enrolled = total_credits(taken)
  if enrolled > term_limit { problems.push(:over_limit(enrolled)) }
  problems
}
