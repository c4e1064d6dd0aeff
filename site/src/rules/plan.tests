import ../helpers { lacking, spring_2027 }

fn outline(plan: Plan) -> List<Text> {
  plan.terms.map(planned => {
    "{planned.term.label()}: {planned.courses.map(course => course.name).join(" ")} + {planned.electives}"
  })
}

test "a student who has everything graduates this term" {
  plan = replan(lacking([], 120), none)
  expect plan.terms.is_empty() and plan.last_term() == spring_2027
}

test "half a credit short is one more term, at full time" {
  expect outline(replan(lacking([], 119.5), none)) == ["Fall 2027:  + 12.0"]
}

test "she stays full time while she waits for a course that runs once a year" {
  expect outline(replan(lacking([:econ_490], 116), none))
    == ["Fall 2027:  + 12.0", "Spring 2028: econ_490 + 8.0"]
}

test "electives even out the terms, and stop at the degree's total" {
  expect outline(replan(lacking([:econ_310, :econ_350, :econ_490], 89.5), none))
    == ["Fall 2027: econ_310 econ_350 + 8.5", "Spring 2028: econ_490 + 11.0"]
}

test "required courses are spread out when that doesn't delay her" {
  start = lacking([:econ_201, :econ_310, :econ_490, :stat_200, :writ_201, :phil_210], 60)
  expect replan(start, none).terms.map(planned => total_credits(planned.courses).units)
    == [100, 30, 40, 40]
}

test "a summer is used only if she offers it, and can save a year" {
  start = lacking([:stat_200, :econ_310, :econ_490], 93)
  expect replan(start, none).last_term().label() == "Spring 2029"
  expect outline(replan(start, spring_2027.next()))
    == ["Summer 2027: stat_200 + 0.0", "Fall 2027: econ_310 + 8.0", "Spring 2028: econ_490 + 8.0"]
}

test "a new student can finish any degree in four years" (major: Major) {
  start = Standing { major, term: spring_2027, passed: [], credits: 0 }
  expect replan(start, none).last_term().number() <= Term { year: 2031, season: :spring }.number()
}

type Earned = Int where 0 <= it <= 130

// The proofs are about calls that return, so this checks that the planner always does.
test "there's a plan from any standing" (major: Major, passed: List<Course>, earned: Earned) {
  start = Standing { major, term: spring_2027, passed, credits: Credits.units(earned * 10) }
  expect replan(start, spring_2027.next()).terms.size <= replan(start, none).terms.size + 1
}
