// Adds up a term's credits, and works out how many of them count toward full time.
import ../college/catalog { Course, Credits }
import ../college/policy { online_cap }

// A course that she's enrolled in this term.
pub data Class { course: Course, is_online: Bool }

// `counted` is the part of the class's credits that counts toward full time.
pub data Share { class: Class, counted: Credits }

pub fn total_credits(courses: [Course]) -> Credits { courses.sum(course => course.credits) }

pub spec fn in_person_credits(classes: [Class]) -> Credits {
  classes.sum(class => if class.is_online { 0 } else { class.course.credits })
}

spec fn online_credits(classes: [Class]) -> Credits {
  classes.sum(class => if class.is_online { class.course.credits } else { 0 })
}

// The rule as the college states it: every credit in person, and online credits up to the cap.
pub spec fn credits_that_count(classes: [Class]) -> Credits {
  in_person_credits(classes) + min(online_credits(classes), online_cap)
}

// Losing some of her classes never gives her more credits that count.
pub proof fn losing_never_helps(classes: [Class], lost: [Course]) {
  spec left = classes.filter(class => not lost.has(class.course))
  claim credits_that_count(left) <= credits_that_count(classes)
  claim if lost.is_empty() { left == classes }
}

pub data Load { shares: List<Share>, enrolled: Credits, counted: Credits }

// The online classes use up the cap in the order that they're listed.
pub fn load_of(classes: [Class]) -> Load {
  claim result.counted == credits_that_count(classes)
  claim result.enrolled == classes.sum(class => class.course.credits)
  claim result.shares.map(share => share.class) == classes
  claim result.shares.sum(share => share.counted) == result.counted

  // No class counts for more than it's worth, and one in person is never cut short.
  claim every share in result.shares {
    0 <= share.counted <= share.class.course.credits
      and (share.class.is_online or share.counted == share.class.course.credits)
  }

  var shares = List<Share>(), cap_left = online_cap
  for at, class in classes {
    invariant cap_left == online_cap - min(online_credits(classes[..at]), online_cap)
    invariant shares.sum(share => share.counted) == credits_that_count(classes[..at])

    counted = if class.is_online {
      min(class.course.credits, cap_left)
    } else {
      class.course.credits
    }

    if class.is_online { cap_left -= counted }
    shares.push(Share { class, counted })
  }

  Load {
    enrolled: classes.sum(class => class.course.credits),
    counted: shares.sum(share => share.counted),
    shares,
  }
}

// Writes 12 and 4.5, and not 12.0.
pub fn credits_text(credits: Credits) -> Text {
  if credits.units % 10 == 0 { "{credits.units / 10}" } else { "{credits}" }
}
