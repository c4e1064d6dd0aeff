// Follows a dropped course through this term and the later ones, and reaches a verdict.
import time
import ../college/calendar { Term }
import ../college/catalog { Course, Credits, late_start }
import ../college/policy { full_time, term_limit }
import ./approvals { Approval }
import ./deadlines {
  Deadline, ask_by_day, calls_for_late_drop, deadline_for_approval, deadline_for_form,
  is_back_in_time, is_in_time, last_day_to_start, usual_due, was_sent_in_time, with_any_late_drop,
}
import ./exceptions { Enrollment, Exception, enrollment }
import ./load { Class, credits_that_count, load_of }
import ./plan { Plan }
import ./question { Question }
import ./routes { cannot_finish_before }
import ./summer { beats_every_summer, needs_summer, soonest_plan }

pub type Verdict = yes | only_if_approved | no

pub type Answer {
  pub readonly question: Question,
  pub readonly dropped: Course,
  pub readonly day: time.Date,
  // Her classes this term, and her plan for the later ones, if she drops the course.
  pub readonly classes: List<Class>,
  pub readonly plan: Plan,
  pub readonly enrollment: Enrollment,
  // What the drop would need, whether or not there's still time to ask.
  pub readonly approvals: List<Approval>,
  // Her form's deadline, the day of that, and the last day on which she can start.
  pub readonly form_deadline: Deadline,
  pub readonly due: time.Date,
  pub readonly last_start: time.Date,
  pub readonly verdict: Verdict,
}
  claim @question.dropped == @dropped and @question.day == @day
  claim @classes == @question.classes_after()
  claim @plan.start == @question.student.standing_after(@question.courses_after())
  claim @plan.start.term == @question.student.term
  // No figure rests on a section that she didn't state, whether she keeps the course or drops it.
  claim every course: Course {
    if @question.student.is_taking(course) or @question.replacements().has(course) {
      @question.student.has_known_section(course)
    }
  }
  // Nor on a consent, unless she said that she's enrolled or it's listed as one that she needs.
  claim every course: Course {
    if @question.student.is_taking(course) or @question.replacements().has(course) {
      @question.student.has_known_place(course) or @approvals.has(:consent(course))
    }
  }
  // Her stay isn't over by her day, and wasn't by the end of any earlier term.
  claim @day <= @question.student.stay_ends
  claim every earlier: Term {
    if earlier.number() < @question.student.term.number() {
      earlier.last_day() < @question.student.stay_ends
    }
  }
  // A class that she isn't in yet counts only up to the last day to join, when her form is due.
  claim every class in @classes {
    @question.student.is_taking(class.course)
      or (@due == @question.student.term.last_day_to_join() and @day <= @due)
  }
  // Each course counts once toward her degree, and this term is within its limit.
  claim @plan.start.passed.all_distinct(course => course)
  claim @plan.start.credits
    == @question.student.earned() + @classes.sum(class => class.course.credits)
  claim @classes.sum(class => class.course.credits) <= term_limit
  // The course that she drops counts for nothing, now or as a prerequisite later.
  claim not @plan.start.passed.has(@dropped)
    and every class in @classes { class.course != @dropped }
  // The plan ends as soon as any could without a summer, or with any summer if she ticked one.
  claim cannot_finish_before(@plan.last_term().number(), @plan.start, none)
  claim if @question.allows_summer { beats_every_summer(@plan) }
  // It has a summer only if she ticked one, and couldn't finish as soon without it.
  claim if @plan.summer() is not none { @question.allows_summer and needs_summer(@plan) }
  // Her form is due by its deadline. She can start on any day up to her last, and on none after it.
  claim @due == @form_deadline.day(@question.student)
  claim @due
    == if @approvals.has(:late_drop) {
      @question.student.term.last_day()
    } else {
      usual_due(@question)
    }
  claim every start: time.Date {
    (start <= @last_start) == is_in_time(@question, start, @approvals, @due)
  }
  // The answer is yes just when she's in time and depends on nobody's approval. No exception comes
  // into this.
  claim (@verdict is :yes)
    == (credits_that_count(@classes) >= full_time
      and fits_stay(@plan, @question.student.stay_ends)
      and are_all_open(@question.replacements())
      and @day <= usual_due(@question))
  // It's no just when she's too late, or is under full time and has no grounds to ask for that. So
  // in every other case it's to ask first.
  claim (@verdict is :no) == (@day > @last_start or @enrollment is :barred(_))
  // What it says about this term is true of these classes.
  claim (@enrollment is :enough) == (credits_that_count(@classes) >= full_time)
  claim (@enrollment is :barred(_))
    == (credits_that_count(@classes) < full_time
      and not (@question.exception is some(grounds) and has_grounds(self, grounds)))
  claim if @enrollment is :may_ask(grounds) { @question.exception == grounds }
  claim if @enrollment is :barred(obstacle) {
    obstacle.is_real(
      @classes,
      @question.exception,
      @question.student.is_first_term,
      @plan.terms.is_empty(),
    )
  }
  // The approvals are just what she needs, each once.
  claim every approval: Approval { @approvals.has(approval) == is_needed(self, approval) }
  claim @approvals.all_distinct(approval => approval)
  claim if @approvals.has(:late_drop) { @approvals.first() == :late_drop }
  claim if @verdict is not :no { @approvals.is_empty() == (@verdict is :yes) }
  // She's never left to go under full time, or to overstay, without the approval that it takes.
  claim credits_that_count(@classes) >= full_time
    or @enrollment is :barred(_)
    or (@question.exception is some(grounds) and @approvals.has(:reduced_load(grounds)))
  claim fits_stay(@plan, @question.student.stay_ends)
    or @approvals.has(:extension(@plan.last_term().last_day()))
  claim every course in @question.replacements() {
    late_start(course) != :by_consent or @approvals.has(:consent(course))
  }

// A yes is safe to act on, even if everyone whom she could ask would refuse.
pub proof fn a_yes_is_safe(found: Answer) {
  require found.verdict is :yes
  claim found.approvals.is_empty() and found.question.is_surely_full_time()
  claim every planned in found.plan.terms {
    planned.term.last_day() <= found.question.student.stay_ends
  }

  prove found.question.awaiting_consent().is_empty()
}

// The day that an approval is back, from the day that she sent for it, or else from her day. This
// has the waits in the college's own figures.
spec fn day_back(found: Answer, approval: Approval) -> Int {
  wait = match approval {
    :consent(_) => 3
    :reduced_load(_) => 10
    :late_drop => 14
    :extension(_) => 21
  }

  (found.question.sent_on(approval) else found.day).day_number() + wait
}

// If she starts on her day, she can carry out anything but a no. This doesn't rest on the due day
// or on her last day to start.
pub proof fn it_can_be_carried_out(found: Answer, hands_in: Int) {
  require found.verdict is not :no

  // She hands in her form on her day or as an approval comes back, whichever of those is the last.
  require hands_in == found.day.day_number()
    or any approval in found.approvals { hands_in == day_back(found, approval) }

  spec student = found.question.student
  claim hands_in <= student.term.last_day().day_number()
  claim hands_in <= student.term.last_day_to_drop().day_number() or found.approvals.has(:late_drop)
  claim every class in found.classes {
    student.is_taking(class.course) or hands_in <= student.term.last_day_to_join().day_number()
  }

  // Her stay doesn't run out while she waits, unless an extension that she has sent for is back
  // first.
  spec graduation = found.plan.last_term().last_day()
  spec extension = Approval.extension(graduation)
  claim hands_in <= student.stay_ends.day_number()
    or (found.question.sent_on(extension) is not none
      and found.approvals.has(extension)
      and day_back(found, extension) <= student.stay_ends.day_number())

  prove is_in_time(found.question, found.day, found.approvals, found.due)

  // If she needs no extension, her stay outlasts this term.
  if not found.approvals.has(extension) {
    prove student.term.last_day() <= student.stay_ends
    proof time.epoch_day_is_monotonic(student.stay_ends, student.term.last_day())
  }
}

pub fn Answer.is_too_late(self) -> Bool {
  claim result == not is_in_time(@question, @day, @approvals, @due)

  @day > @last_start
}

pub fn Answer.needs_late_drop(self) -> Bool { @approvals.has(:late_drop) }

// What she's sent to ask for.
pub fn Answer.requests(self) -> List<Approval> {
  claim if @is_too_late() { result.is_empty() and @verdict is :no } else { result == @approvals }

  if @is_too_late() { [] } else { @approvals }
}

pub fn Answer.ask_by(self, approval: Approval) -> time.Date? {
  claim (result is none) == was_sent_in_time(@question, approval, @due)
  claim if result is some(last) {
    every start: time.Date {
      (start <= last) == is_back_in_time(approval, start, @due, @question.student.stay_ends)
    }
  }

  ask_by_day(@question, approval, @form_deadline)
}

pub fn Answer.deadline_for(self, approval: Approval) -> Deadline {
  deadline_for_approval(approval, @form_deadline, @question.student)
}

// Her credits that count if she drops nothing, when even those are under full time.
pub fn Answer.already_under(self) -> Credits? {
  spec counted = credits_that_count(@question.student.classes())
  claim (result is not none) == (counted < full_time)
  claim if result is some(credits) { credits == counted }

  credits = load_of(@question.student.classes()).counted
  if credits < full_time { credits } else { none }
}

spec fn has_grounds(found: Answer, grounds: Exception) -> Bool {
  grounds.covers(found.classes, found.question.student.is_first_term, found.plan.terms.is_empty())
}

spec fn is_needed(found: Answer, approval: Approval) -> Bool {
  question = found.question
  match approval {
    :late_drop => calls_for_late_drop(question, found.day, found.approvals)
    :consent(course) => question.replacements().has(course) and late_start(course) == :by_consent
    :reduced_load(grounds) => credits_that_count(found.classes) < full_time
      and question.exception == grounds
      and has_grounds(found, grounds)
    :extension(until) =>
      until == found.plan.last_term().last_day() and until > question.student.stay_ends
  }
}

spec fn are_all_open(replacements: [Course]) -> Bool {
  replacements.all(course => late_start(course) != :by_consent)
}

// She may be in the country on the last day of her stay, so graduating on that day fits.
pub fn fits_stay(plan: Plan, stay_ends: time.Date) -> Bool {
  claim result
    == (plan.start.term.last_day() <= stay_ends
      and every planned in plan.terms { planned.term.last_day() <= stay_ends })

  plan.last_term().last_day() <= stay_ends
}

// There's no answer until she has a day, has chosen one of her classes, has said all that's asked
// about each of them, and has a record that makes sense.
pub fn answer(question: Question) -> Answer? {
  claim if result is some(found) { identical(found.question, question) }
  claim (result is not none)
    == (question.dropped is some(course)
      and question.day is not none
      and question.student.is_taking(course)
      and question.student.unsettled().is_empty()
      and question.problems().is_empty())

  student = question.student
  (dropped, day) = (try question.dropped, try question.day)
  if not student.is_taking(dropped) or not question.problems().is_empty() { return none }
  if not student.unsettled().is_empty() { return none }

  classes = question.classes_after()
  finished = question.courses_after()
  prove finished.sum(course => course.credits) <= term_limit
  prove classes.sum(class => class.course.credits) == finished.sum(course => course.credits)
  prove finished.all(course => student.courses.get(course) != :passed)
  start = student.standing_after(finished)
  prove start.passed.all_distinct(course => course)
  plan = soonest_plan(start, question.allows_summer)
  this_term = enrollment(classes, question.exception, student.is_first_term, plan.terms.is_empty())

  usual = approvals_for(question.replacements(), this_term, plan, student.stay_ends)
  approvals = with_any_late_drop(question, day, usual)
  prove every course: Course {
    approvals.has(:consent(course))
      == (question.replacements().has(course) and late_start(course) == :by_consent)
  }

  prove every grounds: Exception {
    approvals.has(:reduced_load(grounds))
      == (credits_that_count(classes) < full_time
        and question.exception == grounds
        and grounds.covers(classes, student.is_first_term, plan.terms.is_empty()))
  }

  prove every until: time.Date {
    approvals.has(:extension(until))
      == (until == plan.last_term().last_day() and until > student.stay_ends)
  }

  form_deadline = deadline_for_form(question, approvals)
  last_start = last_day_to_start(question, approvals, form_deadline)
  prove if usual.is_empty() {
    (approvals.is_empty() and day <= last_start) == (day <= usual_due(question))
  }

  prove if approvals.is_empty() { usual.is_empty() }
  verdict = verdict_for(day > last_start, this_term, approvals.is_empty())
  Answer {
    question,
    dropped,
    day,
    classes,
    plan,
    enrollment: this_term,
    approvals,
    form_deadline,
    due: form_deadline.day(student),
    last_start,
    verdict,
  }
}

// These are in the order that she should ask for them.
fn approvals_for(
  replacements: [Course],
  this_term: Enrollment,
  plan: Plan,
  stay_ends: time.Date,
) -> List<Approval> {
  spec fits = fits_stay(plan, stay_ends)
  claim every course: Course {
    result.has(:consent(course)) == (replacements.has(course) and late_start(course) == :by_consent)
  }

  claim every grounds: Exception {
    result.has(:reduced_load(grounds)) == (this_term == :may_ask(grounds))
  }

  claim every until: time.Date {
    result.has(:extension(until)) == (not fits and until == plan.last_term().last_day())
  }

  claim not result.has(:late_drop)
  claim if replacements.all_distinct(course => course) { result.all_distinct(approval => approval) }
  claim result.is_empty() == (fits and this_term is not :may_ask(_) and are_all_open(replacements))

  var approvals = replacements
    .filter(course => late_start(course) == :by_consent)
    .map(course => Approval.consent(course))
  if this_term is :may_ask(grounds) { approvals.push(:reduced_load(grounds)) }
  if not fits_stay(plan, stay_ends) { approvals.push(:extension(plan.last_term().last_day())) }
  approvals
}

table verdict_for(is_too_late: Bool, this_term: Enrollment, needs_nothing: Bool) -> Verdict {
  true | _          | _    => :no
  _    | :barred(_) | _    => :no
  _    | :enough    | true => :yes
  _    | _          | _    => :only_if_approved
}
