// Four invented students, each of whom meets a different rule.
import time
import ../rules/student { Status, Student }
import ./calendar { Term }
import ./catalog { Course }

const spring_2027 = Term { year: 2027, season: :spring }

// Her hard course starts a chain of courses that each run once a year.
pub fn mei() -> Student {
  Student {
    major: :computer_science,
    term: spring_2027,
    is_first_term: false,
    stay_ends: end_of_may(2029),
    other_credits: 15,
    courses: record(
      [:writ_101, :math_121, :math_122, :math_210, :cs_101, :cs_102, :cs_201, :cs_220],
      [:cs_240, :stat_200, :writ_201],
      [:cs_250, :arth_110],
    ),
  }
}

// She's in her first term, so a first-term exception is open to her.
pub fn amara() -> Student {
  Student {
    major: :biochemistry,
    term: Term { year: 2027, season: :fall },
    is_first_term: true,
    stay_ends: end_of_may(2031),
    other_credits: 0,
    courses: record([], [:chem_111, :math_121, :writ_101], [:psyc_101]),
  }
}

// Her degree has some slack in it.
pub fn sofia() -> Student {
  Student {
    major: :economics,
    term: spring_2027,
    is_first_term: false,
    stay_ends: end_of_may(2029),
    other_credits: 28,
    courses: record(
      [:writ_101, :math_121, :econ_101, :econ_102, :econ_201],
      [:econ_202, :stat_200, :span_101, :phil_210],
      [:hist_150],
    ),
  }
}

// She's in her last term.
pub fn noor() -> Student {
  Student {
    major: :economics,
    term: spring_2027,
    is_first_term: false,
    stay_ends: end_of_may(2027),
    other_credits: 75,
    courses: record(
      [
        :writ_101, :writ_201, :phil_210, :math_121, :stat_200, :econ_101, :econ_102, :econ_201,
        :econ_202, :econ_310, :econ_350,
      ],
      [:econ_490, :span_101, :mus_105],
      [:econ_330],
    ),
  }
}

fn end_of_may(year: time.Year) -> time.Date { time.Date { year, month: 5, day: 31 } }

fn record(passed: [Course], in_person: [Course], online: [Course]) -> Map<Course, Status> {
  var courses = Map<Course, Status>()
  for course in passed { courses[course] = :passed }
  for course in in_person { courses[course] = :in_person }
  for course in online { courses[course] = :online }
  courses
}
