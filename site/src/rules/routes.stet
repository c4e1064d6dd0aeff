// What it means for a plan to end as soon as it can, and the proof of that. None of this is ever
// run.
import ../college/calendar { Term }
import ./plan { Standing, are_too_few, slot_for }
import ./schedule { Slot }

// The number of the term that she attends after `term`, if `summer` is her only summer session.
pub spec fn number_after(term: Term, summer: Term?) -> Int {
  skips_summer = term.season == :spring and summer != Term { year: term.year, season: :summer }
  term.number() + if skips_summer { 2 } else { 1 }
}

pub spec fn term_before(from: Term, slots: [Slot], at: Int) -> Term {
  require 0 <= at <= slots.size

  if at == 0 { from } else { slots[at - 1].term }
}

// A route has the terms that she'd attend after `from`, with their limits. It may stop anywhere.
pub spec fn is_route(slots: [Slot], from: Term, summer: Term?) -> Bool {
  every at in 0..slots.size {
    slots[at] == slot_for(slots[at].term)
      and slots[at].term.number() == number_after(term_before(from, slots, at), summer)
  }
}

pub spec fn end_of(slots: [Slot], from: Term) -> Int {
  term_before(from, slots, slots.size).number()
}

// With this summer, or with none, she can't finish before the term that has this number.
pub spec fn cannot_finish_before(end: Int, start: Standing, summer: Term?) -> Bool {
  every slots: List<Slot> {
    if is_route(slots, start.term, summer) and end_of(slots, start.term) < end {
      are_too_few(start, slots)
    }
  }
}

// Two routes with the same summer are the same for as far as they both go.
proof fn agree(one: [Slot], other: [Slot], from: Term, summer: Term?, size: Int) {
  require is_route(one, from, summer) and is_route(other, from, summer)
  require 0 <= size <= one.size and size <= other.size
  claim every at in 0..size { one[at] == other[at] }

  if size > 0 { agree(one, other, from, summer, size - 1) }
}

proof fn goes_forward(slots: [Slot], from: Term, summer: Term?, at: Int) {
  require is_route(slots, from, summer) and 0 <= at <= slots.size
  claim every earlier in 0..=at {
    from.number()
      <= term_before(from, slots, earlier).number()
      <= term_before(from, slots, at).number()
  }

  if at > 0 { goes_forward(slots, from, summer, at - 1) }
}

proof fn is_cut_short(shorter: [Slot], slots: [Slot], from: Term, summer: Term?) {
  require is_route(slots, from, summer)
  claim if is_route(shorter, from, summer) and end_of(shorter, from) < end_of(slots, from) {
    shorter.size < slots.size and shorter == slots[..shorter.size]
  }

  if not is_route(shorter, from, summer) { return }
  size = min(shorter.size, slots.size)
  agree(shorter, slots, from, summer, size)
  goes_forward(shorter, from, summer, shorter.size)
}

// So if a route is too short wherever it's cut, she can't finish before its end.
pub proof fn is_soonest(slots: [Slot], start: Standing, summer: Term?) {
  require is_route(slots, start.term, summer)
  require every size in 0..slots.size { are_too_few(start, slots[..size]) }
  claim cannot_finish_before(end_of(slots, start.term), start, summer)

  prove every shorter: List<Slot> {
    if is_route(shorter, start.term, summer)
        and end_of(shorter, start.term) < end_of(slots, start.term) {
      are_too_few(start, shorter)
    }
  } by {
    is_cut_short(shorter, slots, start.term, summer)
  }
}

// She could attend this summer session, and still finish before the term that has this number.
pub spec fn is_summer_in_reach(summer: Term, from: Term, end: Int) -> Bool {
  summer.season == :summer and from.number() < summer.number() < end
}

proof fn misses_summer(slots: [Slot], from: Term, summer: Term, end: Int) {
  require not is_summer_in_reach(summer, from, end)
  claim if is_route(slots, from, summer) and end_of(slots, from) < end {
    is_route(slots, from, none)
  }

  if not is_route(slots, from, summer) or end_of(slots, from) >= end { return }
  goes_forward(slots, from, summer, slots.size)
}

// A summer that's over, or that comes too late, is no better than none.
pub proof fn is_no_help(summer: Term, start: Standing, end: Int) {
  require cannot_finish_before(end, start, none) and not is_summer_in_reach(summer, start.term, end)
  claim cannot_finish_before(end, start, summer)

  prove every slots: List<Slot> {
    if is_route(slots, start.term, summer) and end_of(slots, start.term) < end {
      is_route(slots, start.term, none)
    }
  } by {
    misses_summer(slots, start.term, summer, end)
  }
}

// A route passes through the spring before each summer that it spans.
pub proof fn passes_spring(slots: [Slot], from: Term, summer: Term, size: Int) {
  require is_route(slots, from, none) and 0 <= size <= slots.size
  require is_summer_in_reach(summer, from, term_before(from, slots, size).number())

  spec spring = Term { year: summer.year, season: :spring }
  claim from == spring or any slot in slots { slot.term == spring }

  if term_before(from, slots, size - 1) != spring { passes_spring(slots, from, summer, size - 1) }
}
