// What would follow if she dropped nothing, and how that compares with the answer.
import time
import ../college/calendar { Term }
import ./answer { Answer, fits_stay }
import ./plan { Plan }
import ./routes { cannot_finish_before }
import ./soonest
import ./summer { beats_every_summer, soonest_plan }

pub type Shift = sooner | same | later

// A summer that would graduate her sooner than the plan that she's shown for keeping the course.
pub data SoonerSummer { term: Term, graduation: time.Date, is_within_stay: Bool }

pub type Keeping {
  // The plan that's shown beside the answer's.
  pub readonly plan: Plan,
  // When she'd graduate without the course, next to that plan.
  pub readonly graduation_if_dropped: Shift,
  pub readonly sooner_summer: SoonerSummer?,
  // She'd graduate after her stay even with the course and a summer.
  pub readonly is_stay_too_short: Bool,
}

pub fn if_kept(answer: Answer) -> Keeping {
  spec student = answer.question.student
  claim result.plan.start == student.standing_after(student.taking())

  // The comparison is fair: this plan may use a summer just when the answer's does.
  claim cannot_finish_before(result.plan.last_term().number(), result.plan.start, none)
  claim if answer.plan.summer() is none {
    result.plan.summer() is none
  } else {
    beats_every_summer(result.plan)
  }

  // What she's told follows the best that she could do.
  claim if best_if_kept(answer) returns ideal {
    result.is_stay_too_short == not fits_stay(ideal, student.stay_ends)
      and (result.sooner_summer is not none)
        == (ideal.last_term().number() < result.plan.last_term().number())
  }

  best = best_if_kept(answer)
  plan = soonest_plan(best.start, answer.plan.summer() is not none)
  is_within_stay = fits_stay(best, answer.question.student.stay_ends)
  proof soonest.only_a_summer_is_sooner(plan, best)
  sooner_summer = if best.summer() is some(summer) and shift(plan, best) is :sooner {
    SoonerSummer { term: summer.term, graduation: best.last_term().last_day(), is_within_stay }
  } else {
    none
  }

  Keeping {
    graduation_if_dropped: shift(plan, answer.plan),
    plan,
    sooner_summer,
    is_stay_too_short: not is_within_stay,
  }
}

// The best that she could do if she dropped nothing, whether or not she ticked a summer.
pub fn best_if_kept(answer: Answer) -> Plan {
  claim result.start == answer.question.student.standing_after(answer.question.student.taking())
  claim cannot_finish_before(result.last_term().number(), result.start, none)
  claim beats_every_summer(result)

  student = answer.question.student
  soonest_plan(student.standing_after(student.taking()), true)
}

fn shift(from: Plan, to: Plan) -> Shift {
  (was, now) = (from.last_term().number(), to.last_term().number())
  if now < was { :sooner } else if now == was { :same } else { :later }
}
