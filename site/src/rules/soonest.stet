// The proof that no plan at all ends before the answer's. None of this is ever run.
//
// The search's claims say that no Rival works, which a slip in `Rival.works` could make true of
// every schedule. This rules that out, by showing that every Plan gives a Rival that does work.
import ../college/catalog { Course, prerequisites }
import ./answer { Answer, fits_stay }
import ./keeping { best_if_kept }
import ./plan { Plan, are_too_few, loads_of, slots_of, still_needed }
import ./rivals { Rival }
import ./routes { cannot_finish_before, end_of, is_route }
import ./schedule { Slot, is_allowed }

// `other` is any plan that keeps the college's rules, whether or not the planner would find it.
pub proof fn no_plan_ends_sooner(found: Answer, other: Plan) {
  require other.start == found.plan.start
  require other.summer() is none or found.question.allows_summer
  claim found.plan.last_term().number() <= other.last_term().number()

  is_a_route(other)
  has_enough_terms(other)
  prove end_of(slots_of(other.terms), other.start.term) == other.last_term().number()
}

// She's told that her stay is too short even with the course when `best_if_kept` doesn't fit it. So
// she's never told that if any plan that keeps the course and the college's rules would fit.
pub proof fn no_fitting_plan_is_missed(found: Answer, other: Plan) {
  spec student = found.question.student

  require other.start == student.standing_after(student.taking())

  claim if best_if_kept(found) returns best {
    best.last_term().number() <= other.last_term().number()
      and (fits_stay(best, student.stay_ends) or not fits_stay(other, student.stay_ends))
  }

  is_a_route(other)
  has_enough_terms(other)
  prove end_of(slots_of(other.terms), other.start.term) == other.last_term().number()
}

// If no plan without a summer ends before `plan`, then one that does end before it has a summer.
pub proof fn only_a_summer_is_sooner(plan: Plan, other: Plan) {
  require other.start == plan.start
  require cannot_finish_before(plan.last_term().number(), plan.start, none)
  claim other.summer() is not none or plan.last_term().number() <= other.last_term().number()

  is_a_route(other)
  has_enough_terms(other)
  prove end_of(slots_of(other.terms), other.start.term) == other.last_term().number()
}

proof fn is_a_route(plan: Plan) {
  claim is_route(slots_of(plan.terms), plan.start.term, plan.summer()?.term)

  is_in_order(plan, plan.terms.size)
}

proof fn is_in_order(plan: Plan, size: Int) {
  require 0 <= size <= plan.terms.size
  claim every later in 0..size {
    every earlier in 0..later {
      plan.terms[earlier].term.number() < plan.terms[later].term.number()
    }
  }

  if size > 0 { is_in_order(plan, size - 1) }
}

proof fn has_enough_terms(plan: Plan) {
  claim not are_too_few(plan.start, slots_of(plan.terms))

  spec loads = loads_of(plan.terms)
  is_a_rival(loads, still_needed(plan.start), plan.start.passed, slots_of(plan.terms))
}

// The rival that puts each course where these loads have it.
spec fn rival_for(loads: [List<Course>], needed: [Course]) -> Rival {
  require Size.of(loads.size) is not none
  claim every course in needed { result.place(course) == place_in(loads, course) }

  first = needed.first() else return Rival { places: SpecMap<Course, Int>() }
  Rival { places: rival_for(loads, needed[1..]).places.with_entry(first, place_in(loads, first)) }
}

spec fn place_in(loads: [List<Course>], course: Course) -> Int {
  loads.size - 1 - (loads.find_where(load => load.has(course)) else loads.size)
}

proof fn is_in_one_load(loads: [List<Course>]) {
  require loads.flat_map(load => load).all_distinct(course => course)
  claim every at in 0..loads.size {
    every course in loads[at] { place_in(loads, course) == loads.size - 1 - at }
  }

  if loads.size > 0 { is_in_one_load(loads[1..]) }
}

// A rival that places each course in its load has just that load's credits in each place.
proof fn adds_up(rival: Rival, loads: [List<Course>], place: Int) {
  require every at in 0..loads.size {
    every course in loads[at] { rival.place(course) == loads.size - 1 - at }
  }

  claim rival.credits_at(loads.flat_map(load => load), place)
    == if 0 <= place < loads.size {
      loads[loads.size - 1 - place].sum(course => course.credits)
    } else {
      0
    }

  if loads.size > 0 { adds_up(rival, loads[1..], place) }
}

// So a schedule that keeps the rules is one of the rivals that the search can't miss.
proof fn is_a_rival(loads: [List<Course>], needed: [Course], passed: [Course], slots: [Slot]) {
  require is_allowed(loads, passed, slots) and is_permutation(loads.flat_map(load => load), needed)
  require needed.all_distinct(course => course) and Size.of(loads.size) is not none

  spec rival = rival_for(loads, needed)
  claim rival.works(needed, passed, slots)

  is_in_one_load(loads)
  prove every at in 0..loads.size {
    every course in loads[at] {
      needed.has(course) and rival.place(course) == loads.size - 1 - at
    }
  }

  prove every at in 0..slots.size {
    rival.credits_at(needed, slots.size - 1 - at) <= slots[at].limit
  } by {
    adds_up(rival, loads, slots.size - 1 - at)
  }

  prove rival.fits(needed, slots)

  prove every at in 0..loads.size {
    every course in loads[at] {
      every earlier in prerequisites(course) {
        passed.has(earlier) or (needed.has(earlier) and rival.place(earlier) > rival.place(course))
      }
    }
  }
}
