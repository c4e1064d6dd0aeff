// Compares the plans with and without a course, to show how its delay spreads.
import ../college/calendar { Term }
import ../college/catalog { Course, prerequisites }
import ./plan { Plan }

pub data Delay { key course: Course, from: Term, to: Term }

// `chain` starts with the dropped course, and each course in it holds up the next. It's empty if
// the degree doesn't require that course. `others` has the rest of the delays.
pub data Ripple { chain: List<Delay>, others: List<Delay> }

// No course after the first could have stayed where it was, since it needs the one before it, and
// she wouldn't have passed that by then.
spec fn is_forced(chain: [Delay]) -> Bool {
  every at in 1..chain.size {
    prerequisites(chain[at].course).has(chain[at - 1].course)
      and not (chain[at - 1].to.number() < chain[at].from.number())
  }
}

pub fn ripple(dropped: Course, kept: Plan, plan: Plan) -> Ripple {
  claim is_forced(result.chain)

  all = delays(kept, plan)
  chain = if all.first_where(delay => delay.course == dropped) is some(first) {
    longest_chain(first, all)
  } else {
    []
  }

  Ripple { others: all.filter(delay => not chain.has(delay)), chain }
}

fn delays(kept: Plan, plan: Plan) -> List<Delay> {
  plan.terms.flat_map(planned => {
    planned.courses
      .map(course => {
        // A course that the kept plan leaves out is the one that she's taking now.
        Delay { course, from: kept.term_of(course) else kept.start.term, to: planned.term }
      })
      .filter(delay => delay.from.number() < delay.to.number())
  })
}

// Of the chains of delays that begin here, this is the one that ends latest.
fn longest_chain(first: Delay, all: [Delay]) -> List<Delay> {
  claim result.first() == first and is_forced(result)

  chains = all
    .filter(delay => prerequisites(delay.course).has(first.course))
    .filter(delay => delay.from.number() <= first.to.number())
    .map(delay => longest_chain(delay, all))
  [first] + (chains.max_by(chain => (chain[chain.size - 1].to.number(), chain.size)) else [])
}
