// The proof that the search in schedule.stet misses no schedule. None of this is ever run.
import ../college/catalog { Course, Credits, prerequisites }
import ./schedule { Choice, Slot }

// Any way of placing the courses. A course's place is the number of slots that come after its own,
// so the places stay the same as the search leaves the first slot behind.
pub spec data Rival { places: SpecMap<Course, Int> }

pub spec fn Rival.place(self, course: Course) -> Int { @places.get(course) else -1 }

pub spec fn Rival.credits_at(self, courses: [Course], place: Int) -> Credits {
  courses.sum(course => if @place(course) == place { course.credits } else { 0 })
}

pub spec fn Rival.avoids(self, courses: [Course], place: Int) -> Bool {
  every course in courses { @place(course) != place }
}

// Every course has a slot, and no slot is over its limit.
pub spec fn Rival.fits(self, needed: [Course], slots: [Slot]) -> Bool {
  (every course in needed { 0 <= @place(course) < slots.size })
    and every at in 0..slots.size { @credits_at(needed, slots.size - 1 - at) <= slots[at].limit }
}

// Every course also falls in a term when it runs, and after its prerequisites.
pub spec fn Rival.works(self, needed: [Course], passed: [Course], slots: [Slot]) -> Bool {
  @fits(needed, slots) and every course in needed {
    course.runs_in(slots[slots.size - 1 - @place(course)].term.season)
      and every earlier in prerequisites(course) {
        passed.has(earlier) or (needed.has(earlier) and @place(earlier) > @place(course))
      }
  }
}

spec fn Rival.credits_below(self, courses: [Course], end: Int) -> Credits {
  courses.sum(course => if 0 <= @place(course) < end { course.credits } else { 0 })
}

proof fn last_slots_are_within_limits(rival: Rival, needed: [Course], slots: [Slot]) {
  require every at in 0..slots.size {
    rival.credits_at(needed, slots.size - 1 - at) <= slots[at].limit
  }

  claim rival.credits_below(needed, slots.size) <= slots.sum(slot => slot.limit)

  if slots.size > 0 { last_slots_are_within_limits(rival, needed, slots[1..]) }
}

// Courses that fit in some slots have no more credits than those slots' limits add up to.
pub proof fn is_within_limits(rival: Rival, needed: [Course], slots: [Slot]) {
  require rival.fits(needed, slots)
  claim needed.sum(course => course.credits) <= slots.sum(slot => slot.limit)

  last_slots_are_within_limits(rival, needed, slots)
}

// A choice that takes all that a rival has in some place has at least as many credits.
pub proof fn takes_no_more(choice: Choice, courses: [Course]) {
  require is_permutation(choice.taken + choice.left, courses)
  claim every rival: Rival {
    every place: Int {
      if rival.avoids(choice.left, place) {
        rival.credits_at(courses, place) <= choice.taken.sum(course => course.credits)
      }
    }
  }
}

// After a choice that takes all that a rival has in the first slot, the rival works for the rest.
proof fn works_after(
  rival: Rival,
  needed: [Course],
  passed: [Course],
  slots: [Slot],
  taken: [Course],
  rest: [Course],
) {
  require slots.size > 0 and rival.works(needed, passed, slots)
  require is_permutation(taken + rest, needed) and rival.avoids(rest, slots.size - 1)
  claim rival.works(rest, passed + taken, slots[1..])

  prove every place: Int {
    rival.credits_at(rest, place) <= rival.credits_at(needed, place)
  }
}

// So if a rival works, one of the choices that the search tries leaves a rest for which it works.
pub proof fn carries_on(
  rival: Rival,
  needed: [Course],
  passed: [Course],
  slots: [Slot],
  open: [Course],
  closed: [Course],
  choices: [Choice],
) {
  require slots.size > 0 and is_permutation(open + closed, needed)
  require every course in closed { not course.is_open(slots[0].term.season, passed) }
  require every choice in choices { is_permutation(choice.taken + choice.left, open) }
  require if rival.credits_at(open, slots.size - 1) <= slots[0].limit {
    any choice in choices { rival.avoids(choice.left, slots.size - 1) }
  }

  claim if rival.works(needed, passed, slots) {
    any choice in choices {
      rival.works(choice.left + closed, passed + choice.taken, slots[1..])
    }
  }

  if not rival.works(needed, passed, slots) { return }
  if choices.first_where(choice => rival.avoids(choice.left, slots.size - 1)) is some(choice) {
    works_after(rival, needed, passed, slots, choice.taken, choice.left + closed)
  }
}
