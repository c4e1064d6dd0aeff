import random
import ../college/catalog { Course, Credits }
import ../college/majors { Major }
import ../helpers { lacking }
import ./load { total_credits }

fn summer_and_end(start: Standing, allows_summer: Bool) -> (Text?, Text) {
  plan = soonest_plan(start, allows_summer)
  (plan.summer()?.term.label(), plan.last_term().label())
}

test "a few credits are finished in the summer, but only if she allows it" {
  expect summer_and_end(lacking([], 115.5), true) == ("Summer 2027", "Summer 2027")
  expect summer_and_end(lacking([], 115.5), false) == (none, "Fall 2027")
}

test "a summer that would only lighten her last term isn't planned" {
  expect summer_and_end(lacking([], 115), true) == (none, "Fall 2027")
}

test "an early summer saves a term if its credits close the gap, and not if they fall short" {
  expect summer_and_end(lacking([], 80), true) == ("Summer 2027", "Spring 2028")
  expect summer_and_end(lacking([], 79), true) == (none, "Fall 2028")
}

// The proofs are about calls that return, so this checks that the planner does, from records that
// the form accepts but no usual student has: any courses passed, in either season, with any
// credits.
test "there's a plan from any record" (major: Major, is_fall: Bool, seed: u32) {
  var rng = random.new(seed)
  odds = rng.below(11)
  passed = Course.all.filter(_ => rng.below(10) < odds)
  credits = total_credits(passed) + Credits.units(5 * rng.below(301))
  term = Term { year: 2099, season: if is_fall { :fall } else { :spring } }
  expect soonest_plan(Standing { major, term, passed, credits }, true).terms.size <= 10
}
