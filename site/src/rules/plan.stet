// Plans the terms that remain, to finish the degree as early as the rules allow.
import ../college/calendar { Term }
import ../college/catalog { Course, Credits }
import ../college/majors { Major, required_courses }
import ../college/policy { degree_credits, full_time, summer_limit, term_limit }
import ./load { total_credits }
import ./rivals { Rival }
import ./routes { cannot_finish_before, is_route }
import ./schedule { Slot }

// Where a student will stand at the end of `term`, if she passes what she's taking.
pub data Standing { major: Major, term: Term, passed: List<Course>, credits: Credits }

// Every planned class is in person. The college always has electives in person, in any number of
// half credits and with no prerequisites, so a plan needs to say only how many credits they fill.
pub data PlannedTerm { term: Term, courses: List<Course>, electives: Credits }

pub fn PlannedTerm.credits(self) -> Credits {
  claim result == credits_of(self)

  total_credits(@courses) + @electives
}

fn fewest_credits(term: Term) -> Credits {
  if term.season == :summer { 0 } else { full_time }
}

fn most_credits(term: Term) -> Credits {
  if term.season == :summer { summer_limit } else { term_limit }
}

spec fn credits_of(planned: PlannedTerm) -> Credits {
  planned.courses.sum(course => course.credits) + planned.electives
}

pub type Plan { pub readonly start: Standing, pub readonly terms: List<PlannedTerm> }
  // The terms are in order, after this one, and no spring or fall is left out.
  claim every at in 0..@terms.size {
    previous = if at == 0 { @start.term } else { @terms[at - 1].term }
    is_next(previous, @terms[at].term)
  }
  // It has one summer at most.
  claim every one in @terms {
    every other in @terms {
      if one.term.season == :summer and other.term.season == :summer { one.term == other.term }
    }
  }
  // Every course falls in a term when it runs, and after all of its prerequisites.
  claim schedule.is_allowed(loads_of(@terms), @start.passed, slots_of(@terms))
  // She's full time in every spring and fall, even her last, and is never over a term's limit. So
  // a plan needs no exception.
  claim every planned in @terms {
    planned.electives >= 0
      and fewest_credits(planned.term) <= credits_of(planned) <= most_credits(planned.term)
  }
  // This says it again in the college's own figures, in case those two functions slip.
  claim every planned in @terms {
    if planned.term.season == :summer {
      credits_of(planned) <= summer_limit
    } else {
      full_time <= credits_of(planned) <= term_limit
    }
  }
  // It finishes the degree.
  claim is_permutation(loads_of(@terms).flat_map(load => load), still_needed(@start))
  claim @start.credits + @terms.sum(credits_of) >= degree_credits

pub spec fn loads_of(terms: [PlannedTerm]) -> [List<Course>] {
  terms.map(planned => planned.courses)
}

pub spec fn slots_of(terms: [PlannedTerm]) -> [Slot] {
  terms.map(planned => slot_for(planned.term))
}

spec fn is_next(previous: Term, term: Term) -> Bool {
  term.number() == previous.number() + 1
    or (previous.season == :spring and term.number() == previous.number() + 2)
}

pub fn still_needed(start: Standing) -> List<Course> {
  claim every course: Course {
    result.has(course)
      == (required_courses(start.major).has(course) and not start.passed.has(course))
  }

  claim result.all_distinct(course => course)

  required_courses(start.major).filter(course => not start.passed.has(course))
}

// These terms are too few, however the courses are arranged in them.
pub spec fn are_too_few(start: Standing, slots: [Slot]) -> Bool {
  start.credits + slots.sum(slot => slot.limit) < degree_credits
    or every rival: Rival { not rival.works(still_needed(start), start.passed, slots) }
}

pub fn slot_for(term: Term) -> Slot {
  // "As soon as possible" is measured in these, so a lower limit would weaken those claims unseen.
  claim result.term == term
  claim result.limit == if term.season == :summer { summer_limit } else { term_limit }

  Slot { term, limit: most_credits(term) }
}

// `summer` is the one summer session that she's willing to attend, if there is one.
pub fn replan(start: Standing, summer: Term?) -> Plan {
  claim result.start == start
  claim every planned in result.terms { planned.term.season != :summer or planned.term == summer }

  claim is_route(slots_of(result.terms), start.term, summer)

  // No plan over the same terms ends sooner.
  claim every size in 0..result.terms.size { are_too_few(start, slots_of(result.terms)[..size]) }
  claim cannot_finish_before(result.last_term().number(), start, summer)

  var slots = List<Slot>()
  loop {
    invariant every slot in slots { slot == slot_for(slot.term) }
    invariant every slot in slots { slot.term.season != :summer or slot.term == summer }

    // The terms so far run on from this one, with no spring or fall left out.
    invariant every at in 0..slots.size {
      is_next(if at == 0 { start.term } else { slots[at - 1].term }, slots[at].term)
    }

    invariant is_route(slots, start.term, summer)

    // A term is added only when those so far are too few, which is why the plan is the shortest.
    invariant every size in 0..slots.size { are_too_few(start, slots[..size]) }

    if start.credits + slots.sum(slot => slot.limit) >= degree_credits
        and schedule.schedule(still_needed(start), start.passed, slots) is some(loads) {
      chosen = gentler_schedule(start, slots) else loads
      terms = with_electives(slots, chosen, degree_credits - start.credits)
      prove loads_of(terms) == chosen and slots_of(terms) == slots
      proof routes.is_soonest(slots, start, summer)
      return Plan { start, terms }
    }

    last = slots.last()?.term else start.term
    slots.push(slot_for(if last.next() == summer { last.next() } else { last.next_regular() }))
  }
}

// The search crams the first terms, which is unkind when the later ones have room. So this looks
// for a schedule over the same terms that has no more than a full-time load of required courses in
// any.
fn gentler_schedule(start: Standing, slots: [Slot]) -> List<List<Course>>? {
  claim if result is some(loads) {
    schedule.is_allowed(loads, start.passed, slots)
      and is_permutation(loads.flat_map(load => load), still_needed(start))
  }

  lighter = slots.map(slot => Slot { term: slot.term, limit: min(slot.limit, full_time) })
  schedule.schedule(still_needed(start), start.passed, lighter)
}

// Brings each term up to full time, and then adds a credit at a time to the lightest term until the
// degree has enough. A summer gets electives only when the other terms are full.
fn with_electives(slots: [Slot], loads: [List<Course>], owed: Credits) -> List<PlannedTerm> {
  proved require loads.size == slots.size
  proved require every at in 0..slots.size {
    loads[at].sum(course => course.credits) <= most_credits(slots[at].term)
  }

  claim result.size == slots.size and result.sum(credits_of) >= owed
  claim every at in 0..result.size { is_filled(result[at], slots[at].term, loads[at]) }

  var terms = List.filled_by(slots.size, at => {
    shortfall = fewest_credits(slots[at].term) - total_credits(loads[at])
    PlannedTerm { term: slots[at].term, courses: loads[at], electives: max(shortfall, 0) }
  })

  loop {
    invariant terms.size == slots.size
    invariant every at in 0..terms.size { is_filled(terms[at], slots[at].term, loads[at]) }

    missing = owed - terms.sum(planned => planned.credits())
    if missing <= 0 { return terms }
    edit lightest = terms[lightest_with_room(terms)]
    lightest.electives += min(1, min(missing, most_credits(lightest.term) - lightest.credits()))
  }
}

spec fn is_filled(planned: PlannedTerm, term: Term, courses: [Course]) -> Bool {
  planned.term == term
    and planned.courses == courses
    and planned.electives >= 0
    and fewest_credits(term) <= credits_of(planned) <= most_credits(term)
}

fn lightest_with_room(terms: [PlannedTerm]) -> Int {
  List
      .filled_by(terms.size, at => at)
      .filter(at => terms[at].credits() < most_credits(terms[at].term))
      .min_by(at => (terms[at].term.season == :summer, terms[at].credits()))
    else panic("the terms were chosen to have room for the degree's credits")
}

// The term in which she finishes, which is this one if nothing remains.
pub fn Plan.last_term(self) -> Term {
  claim every planned in @terms { planned.term.number() <= result.number() }
  claim result == @start.term or any planned in @terms { planned.term == result }

  @terms.last()?.term else @start.term
}

pub fn Plan.term_of(self, course: Course) -> Term? {
  @terms.first_where(planned => planned.courses.has(course))?.term
}

pub fn Plan.summer(self) -> PlannedTerm? {
  claim every planned in @terms {
    (planned.term.season == :summer) == (result?.term == planned.term)
  }

  claim if result is some(planned) { @terms.has(planned) and planned.term.season == :summer }

  @terms.first_where(planned => planned.term.season == :summer)
}
