// The college's terms, which have the same deadlines and last days every year.
import json { Json }
import time

pub table Season | label: Str {
  spring         | "Spring"
  summer         | "Summer"
  fall           | "Fall"
}

pub Season is Json

pub data Term { year: time.Year, season: Season }
pub Term is Json

pub fn Term.label(self) -> Text { "{@season.label} {@year}" }

// Counts the terms since the year 0, so that a later term always has a greater number.
pub fn Term.number(self) -> Int { @year * 3 + Int(@season) }

pub fn Term.next(self) -> Term {
  claim result.number() == @number() + 1

  match @season {
    :spring => Term { year: @year, season: :summer }
    :summer => Term { year: @year, season: :fall }
    :fall => Term { year: @year + 1, season: :spring }
  }
}

pub fn Term.previous(self) -> Term {
  claim result.number() == @number() - 1

  match @season {
    :spring => Term { year: @year - 1, season: :fall }
    :summer => Term { year: @year, season: :spring }
    :fall => Term { year: @year, season: :summer }
  }
}

// The next spring or fall. Those are the terms in which a student has to be enrolled.
pub fn Term.next_regular(self) -> Term {
  claim result.season != :summer and result.number() > @number()

  if @season == :spring { @next().next() } else { @next() }
}

// A student who finishes in this term graduates on this day.
pub fn Term.last_day(self) -> time.Date {
  claim result.year == @year

  (month, day) = match @season {
    :spring => (5, 14)
    :summer => (8, 6)
    :fall => (12, 17)
  }

  time.Date.of(@year, month, day) else panic("the term's year is out of range")
}

// A late start can still be joined on this day. A record is never for a summer, which has none.
pub fn Term.last_day_to_join(self) -> time.Date {
  require @season != :summer
  claim result < @last_day_to_drop()

  (month, day) = if @season == :spring { (3, 26) } else { (10, 29) }
  time.Date { year: @year, month, day }
}

// A course can still be dropped on this day, without asking the Dean.
pub fn Term.last_day_to_drop(self) -> time.Date {
  require @season != :summer
  claim result < @last_day()

  (month, day) = if @season == :spring { (4, 16) } else { (11, 19) }
  time.Date { year: @year, month, day }
}

// So the plan that ends in the earliest term also graduates on the earliest day.
pub proof fn later_terms_end_later(one: Term, other: Term) {
  claim (one.number() < other.number()) == (one.last_day() < other.last_day())
}
