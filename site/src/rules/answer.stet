// Follows a dropped course through this term and the later ones, and reaches a verdict.
import time
import ../college/calendar { Term }
import ../college/catalog { Course, Credits, late_start }
import ../college/policy { full_time, term_limit }
import ./approvals { Approval, is_in_time, last_day_to_start }
import ./exceptions { Enrollment, Exception, enrollment }
import ./load { Class, credits_that_count, load_of }
import ./plan { Plan }
import ./question { Question }
import ./routes { cannot_finish_before }
import ./summer { beats_every_summer, needs_summer, soonest_plan }

pub type Verdict = yes | only_if_approved | no

pub type Answer {
  pub readonly question: Question,
  pub readonly dropped: Course,
  pub readonly day: time.Date,
  // Her classes this term, and her plan for the later ones, if she drops the course.
  pub readonly classes: List<Class>,
  pub readonly plan: Plan,
  pub readonly enrollment: Enrollment,
  // What the drop would need, whether or not there's still time to ask.
  pub readonly approvals: List<Approval>,
  // The day that her form is due, and the last day on which she can start.
  pub readonly due: time.Date,
  pub readonly last_start: time.Date,
  pub readonly verdict: Verdict,
}
  claim @question.dropped == @dropped and @question.day == @day
  claim @classes == @question.classes_after()
  claim @plan.start == @question.student.standing_after(@question.courses_after())
  // No figure rests on a section that she didn't state, whether she keeps the course or drops it.
  claim every course: Course {
    if @question.student.is_taking(course) or @question.replacements().has(course) {
      @question.student.has_known_section(course)
    }
  }
  // Nor on a consent, unless she said that she's enrolled or it's listed as one that she needs.
  claim every course: Course {
    if @question.student.is_taking(course) or @question.replacements().has(course) {
      @question.student.has_known_place(course) or @approvals.has(:consent(course))
    }
  }
  // Her stay isn't over by her day, and wasn't by the end of any earlier term.
  claim @day <= @question.student.stay_ends
  claim every earlier: Term {
    if earlier.number() < @question.student.term.number() {
      earlier.last_day() < @question.student.stay_ends
    }
  }
  // After the last day to join, nothing counts but the classes that she's already in.
  claim if @day > @question.student.term.last_day_to_join() {
    every class in @classes { @question.student.is_taking(class.course) }
  }
  // Each course counts once toward her degree, and this term is within its limit.
  claim @plan.start.passed.all_distinct(course => course)
  claim @plan.start.credits
    == @question.student.earned() + @classes.sum(class => class.course.credits)
  claim @classes.sum(class => class.course.credits) <= term_limit
  // The course that she drops counts for nothing, now or as a prerequisite later.
  claim not @plan.start.passed.has(@dropped)
    and every class in @classes { class.course != @dropped }
  // The plan ends as soon as any could without a summer, or with any summer if she ticked one.
  claim cannot_finish_before(@plan.last_term().number(), @plan.start, none)
  claim if @question.allows_summer { beats_every_summer(@plan) }
  // It has a summer only if she ticked one, and couldn't finish as soon without it.
  claim if @plan.summer() is not none { @question.allows_summer and needs_summer(@plan) }
  // She can start on any day up to her last, and on none after it.
  claim @due
    == if @approvals.has(:late_drop) {
      @question.student.term.last_day()
    } else {
      usual_due(@question)
    }
  claim every start: time.Date {
    (start <= @last_start) == is_in_time(start, @approvals, @due, @question.student.stay_ends)
  }
  // The answer is yes just when she's in time and depends on nobody's approval. No exception comes
  // into this.
  claim (@verdict is :yes)
    == (credits_that_count(@classes) >= full_time
      and fits_stay(@plan, @question.student.stay_ends)
      and are_all_open(@question.replacements())
      and @day <= usual_due(@question))
  // It's no just when she's too late, or is under full time and has no grounds to ask for that. So
  // in every other case it's to ask first.
  claim (@verdict is :no) == (@day > @last_start or @enrollment is :barred(_))
  // What it says about this term is true of these classes.
  claim (@enrollment is :enough) == (credits_that_count(@classes) >= full_time)
  claim (@enrollment is :barred(_))
    == (credits_that_count(@classes) < full_time
      and not (@question.exception is some(grounds) and has_grounds(self, grounds)))
  claim if @enrollment is :may_ask(grounds) { @question.exception == grounds }
  claim if @enrollment is :barred(obstacle) {
    obstacle.is_real(
      @classes,
      @question.exception,
      @question.student.is_first_term,
      @plan.terms.is_empty(),
    )
  }
  // The approvals are just what she needs, each once.
  claim every approval: Approval { @approvals.has(approval) == is_needed(self, approval) }
  claim @approvals.all_distinct(approval => approval)
  claim if @approvals.has(:late_drop) { @approvals.first() == :late_drop }
  claim if @verdict is not :no { @approvals.is_empty() == (@verdict is :yes) }
  // She's never left to go under full time, or to overstay, without the approval that it takes.
  claim credits_that_count(@classes) >= full_time
    or @enrollment is :barred(_)
    or (@question.exception is some(grounds) and @approvals.has(:reduced_load(grounds)))
  claim fits_stay(@plan, @question.student.stay_ends)
    or @approvals.has(:extension(@plan.last_term().last_day()))
  claim every course in @question.replacements() {
    late_start(course) != :by_consent or @approvals.has(:consent(course))
  }

// A yes is safe to act on, even if everyone whom she could ask would refuse.
pub proof fn a_yes_is_safe(found: Answer) {
  require found.verdict is :yes
  claim found.approvals.is_empty() and found.question.is_surely_full_time()
  claim every planned in found.plan.terms {
    planned.term.last_day() <= found.question.student.stay_ends
  }

  prove found.question.awaiting_consent().is_empty()
}

pub fn Answer.is_too_late(self) -> Bool {
  claim result == not is_in_time(@day, @approvals, @due, @question.student.stay_ends)

  @day > @last_start
}

pub fn Answer.needs_late_drop(self) -> Bool { @approvals.has(:late_drop) }

// What she's sent to ask for.
pub fn Answer.requests(self) -> List<Approval> {
  claim if @is_too_late() { result.is_empty() and @verdict is :no } else { result == @approvals }

  if @is_too_late() { [] } else { @approvals }
}

pub fn Answer.ask_by(self, approval: Approval) -> time.Date {
  claim every start: time.Date {
    (start <= result) == approval.is_back_in_time(start, @due, @question.student.stay_ends)
  }

  approval.ask_by(@due, @question.student.stay_ends)
}

// The plan that she'd have if she dropped nothing, to compare with the answer's.
pub fn Answer.plan_if_kept(self) -> Plan {
  claim result.start == @question.student.standing_after(@question.student.taking())

  // The comparison is fair: this plan may use a summer just when the answer's does.
  claim cannot_finish_before(result.last_term().number(), result.start, none)
  claim if @plan.summer() is none { result.summer() is none } else { beats_every_summer(result) }

  student = @question.student
  soonest_plan(student.standing_after(student.taking()), @plan.summer() is not none)
}

// Her credits that count if she drops nothing, when even those are under full time.
pub fn Answer.already_under(self) -> Credits? {
  spec counted = credits_that_count(@question.student.classes())
  claim (result is not none) == (counted < full_time)
  claim if result is some(credits) { credits == counted }

  credits = load_of(@question.student.classes()).counted
  if credits < full_time { credits } else { none }
}

spec fn usual_due(question: Question) -> time.Date {
  if any course: Course { question.replacements().has(course) } {
    question.student.term.last_day_to_join()
  } else {
    question.student.term.last_day_to_drop()
  }
}

spec fn has_grounds(found: Answer, grounds: Exception) -> Bool {
  grounds.covers(found.classes, found.question.student.is_first_term, found.plan.terms.is_empty())
}

spec fn is_needed(found: Answer, approval: Approval) -> Bool {
  question = found.question
  match approval {
    :late_drop => question.exception == :medical
      and question.replacements().is_empty()
      and not is_in_time(
        found.day,
        found.approvals.filter(other => other != :late_drop),
        question.student.term.last_day_to_drop(),
        question.student.stay_ends,
      )
    :consent(course) => question.replacements().has(course) and late_start(course) == :by_consent
    :reduced_load(grounds) => credits_that_count(found.classes) < full_time
      and question.exception == grounds
      and has_grounds(found, grounds)
    :extension(until) =>
      until == found.plan.last_term().last_day() and until > question.student.stay_ends
  }
}

spec fn are_all_open(replacements: [Course]) -> Bool {
  replacements.all(course => late_start(course) != :by_consent)
}

// She may be in the country on the last day of her stay, so graduating on that day fits.
pub fn fits_stay(plan: Plan, stay_ends: time.Date) -> Bool {
  claim result
    == (plan.start.term.last_day() <= stay_ends
      and every planned in plan.terms { planned.term.last_day() <= stay_ends })

  plan.last_term().last_day() <= stay_ends
}

// There's no answer until she has a day, has chosen one of her classes, has said all that's asked
// about each of them, and has a record that makes sense.
pub fn answer(question: Question) -> Answer? {
  claim if result is some(found) { identical(found.question, question) }
  claim (result is not none)
    == (question.dropped is some(course)
      and question.day is not none
      and question.student.is_taking(course)
      and question.student.unsettled().is_empty()
      and question.problems().is_empty())

  student = question.student
  (dropped, day) = (try question.dropped, try question.day)
  if not student.is_taking(dropped) or not question.problems().is_empty() { return none }
  if not student.unsettled().is_empty() { return none }

  classes = question.classes_after()
  finished = question.courses_after()
  prove finished.all(course => student.courses.get(course) != :passed)
  start = student.standing_after(finished)
  prove start.passed.all_distinct(course => course)
  plan = soonest_plan(start, question.allows_summer)
  this_term = enrollment(classes, question.exception, student.is_first_term, plan.terms.is_empty())

  replacements = question.replacements()
  var approvals = approvals_for(replacements, this_term, plan, student.stay_ends)
  term = student.term
  var due = if replacements.is_empty() { term.last_day_to_drop() } else { term.last_day_to_join() }
  may_drop_late = question.exception == :medical and replacements.is_empty()
  if may_drop_late and day > last_day_to_start(approvals, due, student.stay_ends) {
    approvals.insert(0, :late_drop)
    due = term.last_day()
  }

  last_start = last_day_to_start(approvals, due, student.stay_ends)
  verdict = verdict_for(day > last_start, this_term, approvals.is_empty())
  Answer {
    question,
    dropped,
    day,
    classes,
    plan,
    enrollment: this_term,
    approvals,
    due,
    last_start,
    verdict,
  }
}

// These are in the order that she should ask for them.
fn approvals_for(
  replacements: [Course],
  this_term: Enrollment,
  plan: Plan,
  stay_ends: time.Date,
) -> List<Approval> {
  spec fits = fits_stay(plan, stay_ends)
  claim every course: Course {
    result.has(:consent(course)) == (replacements.has(course) and late_start(course) == :by_consent)
  }

  claim every grounds: Exception {
    result.has(:reduced_load(grounds)) == (this_term == :may_ask(grounds))
  }

  claim every until: time.Date {
    result.has(:extension(until)) == (not fits and until == plan.last_term().last_day())
  }

  claim not result.has(:late_drop)
  claim if replacements.all_distinct(course => course) { result.all_distinct(approval => approval) }
  claim result.is_empty() == (fits and this_term is not :may_ask(_) and are_all_open(replacements))

  var approvals = replacements
    .filter(course => late_start(course) == :by_consent)
    .map(course => Approval.consent(course))
  if this_term is :may_ask(grounds) { approvals.push(:reduced_load(grounds)) }
  if not fits_stay(plan, stay_ends) { approvals.push(:extension(plan.last_term().last_day())) }
  approvals
}

table verdict_for(is_too_late: Bool, this_term: Enrollment, needs_nothing: Bool) -> Verdict {
  true | _          | _    => :no
  _    | :barred(_) | _    => :no
  _    | :enough    | true => :yes
  _    | _          | _    => :only_if_approved
}
