// Says whether a term's classes are enough, or whether she may ask to take fewer.
import json { Json }
import ../college/policy { full_time, half_time }
import ./load { Class, credits_that_count, load_of }

// The college's grounds for a reduced course load. Each one needs approval.
pub type Exception = medical | first_term | final_term
pub Exception is Json

// Why she can't ask for a reduced load.
pub type Obstacle =
  | no_exception
  | not_first_term
  | under_half_time
  | not_final_term
  | nothing_in_person

// There's no case for an exception that has been granted. The most that one gives is `may_ask`.
pub type Enrollment = enough | may_ask(Exception) | barred(Obstacle)

// The rule as the college states it: when these grounds let her ask to take just these classes.
pub spec fn Exception.covers(
  self,
  classes: [Class],
  is_first_term: Bool,
  is_final_term: Bool,
) -> Bool {
  match self {
    :medical => true
    :first_term => is_first_term and credits_that_count(classes) >= half_time
    :final_term => is_final_term and any class in classes { not class.is_online }
  }
}

// The page gives her this obstacle as the reason for a no, so it has to be true of her.
pub spec fn Obstacle.is_real(
  self,
  classes: [Class],
  exception: Exception?,
  is_first_term: Bool,
  is_final_term: Bool,
) -> Bool {
  match self {
    :no_exception => exception is none
    :not_first_term => exception == :first_term and not is_first_term
    :under_half_time => exception == :first_term and credits_that_count(classes) < half_time
    :not_final_term => exception == :final_term and not is_final_term
    :nothing_in_person => exception == :final_term and every class in classes { class.is_online }
  }
}

pub fn enrollment(
  classes: [Class],
  exception: Exception?,
  is_first_term: Bool,
  is_final_term: Bool,
) -> Enrollment {
  spec counted = credits_that_count(classes)
  claim (result is :enough) == (counted >= full_time)
  claim every grounds: Exception {
    (result == :may_ask(grounds))
      == (counted < full_time
        and exception == grounds
        and grounds.covers(classes, is_first_term, is_final_term))
  }

  claim if result is :barred(obstacle) {
    obstacle.is_real(classes, exception, is_first_term, is_final_term)
  }

  credits = load_of(classes).counted
  if credits >= full_time { return :enough }
  match exception {
    none => :barred(:no_exception)
    some(:first_term) if not is_first_term => :barred(:not_first_term)
    some(:first_term) if credits < half_time => :barred(:under_half_time)
    some(:final_term) if not is_final_term => :barred(:not_final_term)
    some(:final_term) if classes.all(class => class.is_online) => :barred(:nothing_in_person)
    some(chosen) => :may_ask(chosen)
  }
}
