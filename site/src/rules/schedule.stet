// Fits required courses into a given run of terms, or finds that they can't fit.
import ../college/calendar { Term }
import ../college/catalog { Course, Credits, prerequisites }
import ./load { total_credits }
import ./rivals { Rival }

// A term that can be planned, and the most credits that it can hold.
pub data Slot { term: Term, limit: Credits } where limit >= 0

// `loads` has the courses for each slot. Each course falls in a term when it runs, and after all
// of its prerequisites, and no term is over its limit.
pub spec fn is_allowed(loads: [List<Course>], passed: [Course], slots: [Slot]) -> Bool {
  loads.size == slots.size and every at in 0..loads.size {
    loads[at].sum(course => course.credits) <= slots[at].limit and every course in loads[at] {
      course.runs_in(slots[at].term.season) and every earlier in prerequisites(course) {
        passed.has(earlier) or any before in 0..at { loads[before].has(earlier) }
      }
    }
  }
}

// Tries each way of filling the first term, and then does the same for the terms after it.
pub fn schedule(needed: [Course], passed: [Course], slots: [Slot]) -> List<List<Course>>? {
  claim if result is some(loads) { is_allowed(loads, passed, slots) }
  claim if result is some(loads) { is_permutation(loads.flat_map(load => load), needed) }
  claim terminates

  // It gives up only if there's no way at all.
  claim if result is none {
    every rival: Rival { not rival.works(needed, passed, slots) }
  }

  slot = slots.first() else return if needed.is_empty() { [] } else { none }
  if not might_fit(needed, passed, slots) { return none }

  open = needed.filter(course => course.is_open(slot.term.season, passed))
  closed = needed.filter(course => not course.is_open(slot.term.season, passed))
  choices = fullest_choices(open, slot.limit)
  for choice in choices {
    if schedule(choice.left + copy closed, passed + choice.taken, slots[1..]) is some(later) {
      return [choice.taken] + later
    }
  }

  prove every rival: Rival { not rival.works(needed, passed, slots) } by {
    rivals.carries_on(rival, needed, passed, slots, open, closed, choices)
  }

  none
}

// Gives up early if the terms have too few credits in all, or if the chains of prerequisites would
// be too long even in terms that had no limits.
fn might_fit(needed: [Course], passed: [Course], slots: [Slot]) -> Bool {
  claim every rival: Rival {
    if rival.works(needed, passed, slots) { result }
  }

  var reached: List<Course> = passed
  for at, slot in slots {
    invariant every rival: Rival {
      if rival.works(needed, passed, slots) {
        every course in needed {
          if rival.place(course) >= slots.size - at { reached.has(course) }
        }
      }
    }

    reached.append(needed.filter(course => course.is_open(slot.term.season, reached)))
  }

  prove every rival: Rival {
    if rival.works(needed, passed, slots) {
      needed.sum(course => course.credits) <= slots.sum(slot => slot.limit)
    }
  } by {
    rivals.is_within_limits(rival, needed, slots)
  }

  needed.all(course => reached.has(course))
    and total_credits(needed) <= slots.sum(slot => slot.limit)
}

pub data Choice { taken: List<Course>, left: List<Course> }

// Every choice from these courses that's within the limit and has no room for another of them.
// Taking a course sooner never delays anything, so a lighter load isn't worth trying. The choices
// that take the earlier courses come first.
fn fullest_choices(courses: [Course], limit: Credits) -> List<Choice> {
  require limit >= 0
  claim every choice in result { choice.taken.sum(course => course.credits) <= limit }
  claim every choice in result { is_permutation(choice.taken + choice.left, courses) }
  claim every rival: Rival {
    every place: Int {
      if rival.credits_at(courses, place) <= limit {
        any choice in result { rival.avoids(choice.left, place) }
      }
    }
  }

  if total_credits(courses) <= limit { return [Choice { taken: courses, left: [] }] }
  (first, rest) = (courses[0], courses[1..])
  with_first = if first.credits <= limit {
    fullest_choices(rest, limit - first.credits)
  } else {
    []
  }

  without_first = fullest_choices(rest, limit)
  prove every choice in without_first {
    every rival: Rival {
      every place: Int {
        if rival.avoids(choice.left, place) {
          rival.credits_at(rest, place) <= choice.taken.sum(course => course.credits)
        }
      }
    }
  } by {
    rivals.takes_no_more(choice, rest)
  }

  with_first.map(choice => Choice { taken: [first] + choice.taken, left: choice.left })
    + without_first
      .filter(choice => total_credits(choice.taken) + first.credits > limit)
      .map(choice => Choice { taken: choice.taken, left: [first] + choice.left })
}
