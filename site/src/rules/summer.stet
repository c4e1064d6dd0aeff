// Chooses the summer session that brings graduation soonest, if any does.
import ../college/calendar { Term }
import ./plan { Plan, Standing, replan, slots_of }
import ./routes { cannot_finish_before, is_route, is_summer_in_reach }

// Whichever summer she attended, she couldn't finish sooner than this plan does.
pub spec fn beats_every_summer(plan: Plan) -> Bool {
  every summer: Term {
    cannot_finish_before(plan.last_term().number(), plan.start, summer)
  }
}

// Without a summer, she'd finish later than this plan does.
pub spec fn needs_summer(plan: Plan) -> Bool {
  cannot_finish_before(plan.last_term().number() + 1, plan.start, none)
}

// The plan that finishes soonest. It has a summer only if she allows one and it helps, and then
// has the earliest that's as good as any.
pub fn soonest_plan(start: Standing, allows_summer: Bool) -> Plan {
  claim result.start == start
  claim cannot_finish_before(result.last_term().number(), start, none)
  claim if allows_summer { beats_every_summer(result) }
  claim if result.summer() is not none { allows_summer and needs_summer(result) }

  usual = replan(start, none)
  if not allows_summer { return usual }

  springs =
    ([start.term] + usual.terms.map(planned => planned.term)).filter(term => term.season == :spring)
  plans = springs.map(spring => replan(start, spring.next()))
  best = copy plans
    .filter(plan => plan.last_term().number() < usual.last_term().number())
    .min_by(plan => plan.last_term().number())

  spec end = (best else usual).last_term().number()
  prove end <= usual.last_term().number()
  prove every at in 0..plans.size { end <= plans[at].last_term().number() }
  prove every at in 0..plans.size {
    cannot_finish_before(plans[at].last_term().number(), start, Term {
      year: springs[at].year,
      season: :summer,
    })
  }

  prove every summer: Term { cannot_finish_before(end, start, summer) } by {
    springs_are_enough(usual, springs, end, summer)
  }

  best else usual
}

// A summer that could help follows one of the usual plan's springs, so those are all to try.
proof fn springs_are_enough(usual: Plan, springs: [Term], end: Int, summer: Term) {
  require is_route(slots_of(usual.terms), usual.start.term, none)
  require end <= usual.last_term().number() and cannot_finish_before(end, usual.start, none)
  require usual.start.term.season != :spring or springs.has(usual.start.term)
  require every planned in usual.terms {
    planned.term.season != :spring or springs.has(planned.term)
  }

  require every spring in springs {
    cannot_finish_before(end, usual.start, Term { year: spring.year, season: :summer })
  }

  claim cannot_finish_before(end, usual.start, summer)

  if is_summer_in_reach(summer, usual.start.term, end) {
    routes.passes_spring(slots_of(usual.terms), usual.start.term, summer, usual.terms.size)
  } else {
    routes.is_no_help(summer, usual.start, end)
  }
}
