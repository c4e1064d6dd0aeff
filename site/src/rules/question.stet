// What a student is asking: the course that she'd drop, and what she's ready to do about it.
import json { Json }
import time
import ../college/calendar { Term }
import ../college/catalog { Course, late_start }
import ../college/policy { full_time, term_limit }
import ./approvals { Approval, Request }
import ./exceptions { Exception }
import ./load { Class, credits_that_count, load_of }
import ./student { Problem, Status, Student, has_passed_the_same, have_same_details }

// `added` has the late-start courses that she'd take in place of the dropped one. `day` is when
// she'd start. What's saved is only a day that she picked, and `Saved.question_on` settles it.
// `sent` has her marks: the day on which she sent each request, including those that don't apply
// now.
pub data Question {
  student: Student,
  dropped: Course? = none,
  added: List<Course> = [],
  exception: Exception? = none,
  allows_summer: Bool = false,
  day: time.Date? = none,
  sent: Map<Request, time.Date> = Map(),
}

pub Question is Json

// The late-start courses that run this term, and whose prerequisites she has passed.
pub fn Question.late_starts(self) -> List<Course> {
  claim every course: Course {
    result.has(course) == (late_start(course) is not none and @student.can_join(course))
  }

  claim result.all_distinct(course => course)

  open_late_starts(Course.all, @student)
}

fn open_late_starts(courses: [Course], student: Student) -> List<Course> {
  claim every course: Course {
    result.has(course)
      == (courses.has(course) and late_start(course) is not none and student.can_join(course))
  }

  claim if courses.all_distinct(course => course) { result.all_distinct(course => course) }

  courses.filter(course => late_start(course) is not none and student.can_join(course))
}

pub fn Question.is_too_late_to_join(self) -> Bool {
  claim result == (@day is some(day) and day > @student.term.last_day_to_join())

  @day is some(day) and @student.term.last_day_to_join() < day
}

// A saved question may name a course twice, or one that she can't join, and those are left out.
fn Question.ticked(self) -> List<Course> {
  claim every course: Course {
    result.has(course)
      == (@added.has(course) and late_start(course) is not none and @student.can_join(course))
  }

  claim result.all_distinct(course => course)

  @late_starts().filter(course => @added.has(course))
}

// The ticked courses that count.
pub fn Question.replacements(self) -> List<Course> {
  claim every course: Course {
    result.has(course) == (@ticked().has(course) and not @is_too_late_to_join())
  }

  claim result.all_distinct(course => course)

  if @is_too_late_to_join() { [] } else { @ticked() }
}

// These keep their ticks, and count again if she moves her day back.
pub fn Question.lapsed(self) -> List<Course> {
  claim every course: Course {
    result.has(course) == (@ticked().has(course) and not @replacements().has(course))
  }

  if @is_too_late_to_join() { @ticked() } else { [] }
}

// Her courses once she has dropped one and joined its replacements.
pub fn Question.courses_after(self) -> List<Course> {
  claim every course: Course {
    is_kept = @student.is_taking(course) and course != @dropped
    result.has(course) == (is_kept or @replacements().has(course))
  }

  // No course is counted twice.
  claim result.all_distinct(course => course)

  @student.taking().filter(course => course != @dropped) + @replacements()
}

pub fn Question.classes_after(self) -> List<Class> {
  claim result.map(class => class.course) == @courses_after()
  claim every class in result { class.is_online == @student.attends_online(class.course) }

  @courses_after().map(course => @student.class_in(course))
}

// The replacements that she can't join until an instructor agrees.
pub fn Question.awaiting_consent(self) -> List<Course> {
  claim every course: Course {
    result.has(course) == (@replacements().has(course) and late_start(course) == :by_consent)
  }

  @replacements().filter(course => late_start(course) == :by_consent)
}

// Nobody can refuse her a class that she's already in, or one that's open to all.
spec fn Question.is_sure_of(self, course: Course) -> Bool {
  @student.is_taking(course) or late_start(course) == :open
}

// Whether she'd be full time even if every instructor refused.
pub fn Question.is_surely_full_time(self) -> Bool {
  spec classes = @classes_after()
  spec is_full_time = credits_that_count(classes) >= full_time
  claim result
    == (credits_that_count(classes.filter(class => @is_sure_of(class.course))) >= full_time)

  // A refusal never helps, and with nothing to refuse this is just being full time.
  claim if result { is_full_time }
  claim if @awaiting_consent().is_empty() { result == is_full_time }

  unsure = @awaiting_consent()
  prove every class in classes { @courses_after().has(class.course) }
  prove every class in classes { @is_sure_of(class.course) == not unsure.has(class.course) }
  proof load.losing_never_helps(classes, unsure)
  load_of(@classes_after().filter(class => not unsure.has(class.course))).counted >= full_time
}

pub fn Question.problems(self) -> List<Problem> {
  claim result.is_empty()
    == (@student.stay_ends > @student.term.previous().last_day()
      and not (@day is some(day) and day > @student.stay_ends)
      and @student.taking().all(course => @student.is_ready_for(course))
      and @student.taking().sum(course => course.credits) <= term_limit
      and @courses_after().sum(course => course.credits) <= term_limit)

  now = @student.problems_with(@student.taking())
  prove if now.is_empty() {
    @courses_after().all(course => @student.is_ready_for(course))
  }

  var problems = if now.is_empty() { @student.problems_with(@courses_after()) } else { now }

  // If her stay didn't even reach her term, then picking another day wouldn't help.
  if @day is some(day) and day > @student.stay_ends and not problems.has(:stay_ends_before_term) {
    problems.insert(0, :stay_ends_before_day(day))
  }

  problems
}

// The day on which she asked for this approval, if she had by her day.
pub fn Question.sent_on(self, approval: Approval) -> time.Date? {
  // A mark stands only for its own course and its own request.
  claim every sent: time.Date {
    (result == sent)
      == (@dropped is some(dropped)
        and @sent.get(Request { dropped, approval }) == sent
        and @day is some(day)
        and sent <= day)
  }

  sent = try @sent.get(Request { dropped: try @dropped, approval })
  if sent <= try @day { sent } else { none }
}

spec fn Question.is_unaided(self) -> Bool { @added.is_empty() and not @allows_summer }

// The two records differ in nothing but this course.
spec fn agree_apart_from(course: Course, one: Student, other: Student) -> Bool {
  have_same_details(one, other) and every each: Course {
    each == course or one.courses.get(each) == other.courses.get(each)
  }
}

// Replacements and a summer are chosen with one course in mind, so they go when that changes.
pub fn Question.about(take self, course: Course) -> Question {
  claim result.dropped == course and result.exception == old @exception
  claim identical(result.student, old @student) and result.day == old @day
  claim identical(result.sent, old @sent)
  claim if old @dropped == course { identical(result, old self) } else { result.is_unaided() }

  if @dropped == course { return self }
  Question { ..self, dropped: course, added: [], allows_summer: false }
}

// A new class may take the room that her replacements had, so she has to choose those again.
pub fn Question.enroll(edit self, course: Course, status: Status) {
  require status != :passed
  claim agree_apart_from(course, @student, old @student)
  claim old @student.courses.get(course) == :passed or @student.courses.get(course) == status
  claim @added == if old @student.courses.has(course) { old @added } else { [] }
  claim identical(self, Question { ..old self, student: @student, added: @added })
  claim has_passed_the_same(@student, old @student)

  // Another tab may have just marked it as passed.
  if @student.courses.get(course) == :passed { return }
  if not @student.is_taking(course) { @added.clear() }
  @student.courses[course] = status
}

// Takes a class off her list, as one that she was never in.
pub fn Question.remove(edit self, course: Course) {
  claim agree_apart_from(course, @student, old @student) and not @student.is_taking(course)
  claim has_passed_the_same(@student, old @student) and identical(@sent, old @sent)
  claim if old @dropped == course {
    @dropped is none and @is_unaided() and @exception == old @exception and @day == old @day
  } else {
    identical(self, Question { ..old self, student: @student })
  }

  @student.courses.retain((other, status) => other != course or status == :passed)
  if @dropped == course {
    self = Question { ..self, dropped: none, added: [], allows_summer: false }
  }
}

pub fn Question.with_replacement(take self, course: Course, is_added: Bool) -> Question {
  claim identical(result, Question { ..old self, added: result.added })
  claim every other: Course {
    result.added.has(other) == if other == course { is_added } else { old @added.has(other) }
  }

  var added = @added.filter(other => other != course)
  if is_added { added.push(course) }
  Question { ..self, added }
}

// Takes up the replacements and the summer of a suggestion.
pub fn Question.adopting(take self, suggestion: Question) -> Question {
  claim identical(result.student, old @student) and result.day == old @day
  claim result.dropped == old @dropped and result.exception == old @exception
  claim result.added == suggestion.added and result.allows_summer == suggestion.allows_summer
  claim identical(result.sent, old @sent)

  Question { ..self, added: suggestion.added, allows_summer: suggestion.allows_summer }
}

// `term` is the one that she was looking at, which another tab may have just changed.
pub fn Question.mark_sent(edit self, request: Request, term: Term, day: time.Date) {
  claim identical(self, Question { ..old self, sent: @sent })
  claim every other: Request {
    is_marked = other == request and term == @student.term
    @sent.get(other) == if is_marked { some(day) } else { (old @sent).get(other) }
  }

  if term == @student.term { @sent[request] = day }
}

// Another tab may have just removed the mark, or changed the term, and then nothing is dated.
pub fn Question.date_mark(edit self, request: Request, term: Term, day: time.Date) {
  claim identical(self, Question { ..old self, sent: @sent })
  claim every other: Request {
    is_dated = other == request and term == @student.term and (old @sent).has(request)
    @sent.get(other) == if is_dated { some(day) } else { (old @sent).get(other) }
  }

  if term == @student.term and @sent.has(request) { @sent[request] = day }
}

pub fn Question.unmark(edit self, request: Request) {
  claim identical(self, Question { ..old self, sent: @sent })
  claim every other: Request {
    @sent.get(other) == if other == request { none } else { (old @sent).get(other) }
  }

  _ = @sent.swap_remove(request)
}

// `record` has her details and what she has passed. She stays in any class that isn't among those.
pub fn Question.set_record(edit self, record: Student) {
  claim have_same_details(@student, record) and has_passed_the_same(@student, record)
  claim every course: Course {
    if not record.courses.has(course) and old @student.is_taking(course) {
      @student.courses.get(course) == old @student.courses.get(course)
    } else {
      @student.courses.get(course) == record.courses.get(course)
    }
  }

  claim @dropped
    == if old @dropped is some(course) and @student.is_taking(course) { old @dropped } else { none }
  claim @exception == old @exception and @day == old @day
  claim if @student.term == old @student.term {
    identical(@sent, old @sent)
  } else {
    @sent.size == 0
  }

  // Her choices stand for as long as they're about the same course and term, and are open to her.
  claim if @dropped is not none and @student.term == old @student.term {
    @allows_summer == old @allows_summer and every course: Course {
      @added.has(course) == (old @added.has(course) and @student.can_join(course))
    }
  } else {
    @is_unaided()
  }

  var student = copy record
  for course, status in @student.courses {
    if status != :passed and not student.courses.has(course) { student.courses[course] = status }
  }

  if student.term != @student.term { @sent = Map() }
  dropped = if @dropped is some(course) and student.is_taking(course) { @dropped } else { none }
  if dropped is not none and student.term == @student.term {
    @added = @added.filter(course => student.can_join(course))
    @student = student
  } else {
    self = Question { ..self, student, dropped, added: [], allows_summer: false }
  }
}
