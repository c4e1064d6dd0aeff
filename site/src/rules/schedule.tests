import ../college/majors { Major, required_courses }

const fall_2027 = Term { year: 2027, season: :fall }

fn slots_from(first: Term, limits: [Credits]) -> List<Slot> {
  var slots = List<Slot>(), term = first
  for limit in limits {
    slots.push(Slot { term, limit })
    term = term.next_regular()
  }

  slots
}

test "a course waits for its season and for its prerequisite" {
  needed = [Course.cs_310, :cs_240]
  passed = [Course.cs_201, :math_210]
  expect schedule(needed, passed, slots_from(fall_2027, [18, 18])) is none
  expect schedule(needed, passed, slots_from(fall_2027, [18, 18, 18])) == [[], [:cs_240], [:cs_310]]
}

test "it goes back on a first choice that would leave a prerequisite too late" {
  needed = [Course.writ_101, :cs_101, :cs_102]
  expect schedule(needed, [], slots_from(fall_2027, [4, 7])) == [[:cs_101], [:writ_101, :cs_102]]
}

test "a term can be filled exactly to its limit, but not half a credit over" {
  needed = [Course.chem_111, :writ_101]
  expect schedule(needed, [], slots_from(fall_2027, [7.5])) is not none
  expect schedule(needed, [], slots_from(fall_2027, [7])) is none
}

// The plain model tries every slot for each course in turn, with no shortcuts. It relies on each
// course's being listed after its prerequisites.
fn can_place(needed: [Course], placed: [(Course, Int)], slots: [Slot]) -> Bool {
  course = needed.first() else return true
  for at, slot in slots {
    used = placed.sum(((other, position)) => if position == at { other.credits.units } else { 0 })
    is_ready = prerequisites(course).all(earlier => {
      placed.any(((other, position)) => other == earlier and position < at)
    })

    if is_ready
        and course.runs_in(slot.term.season)
        and used + course.credits.units <= slot.limit.units
        and can_place(needed[1..], placed + [(course, at)], slots) {
      return true
    }
  }

  false
}

type HalfCredits = Int where 6 <= it <= 20
type RequiredPick = Int where 0 <= it < 21

test "it finds a schedule whenever trying everything does" (
  major: Major,
  picks: [RequiredPick; 7],
  halves: [HalfCredits; 5],
) {
  required = required_courses(major)
  needed = Course.all.filter(course => picks.any(pick => required[pick % required.size] == course))
  passed = required.filter(course => not needed.has(course))
  slots = slots_from(fall_2027, halves.map(count => Credits.units(count * 5)))
  for size in 0..=slots.size {
    expect (schedule(needed.reversed(), passed, slots[..size]) is not none)
      == can_place(needed, passed.map(course => (course, -1)), slots[..size])
  }
}
