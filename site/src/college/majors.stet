// The courses that each degree requires. The rest of its credits are electives.
import json { Json }
import ./catalog { Course, prerequisites }

pub table Major    | label: Str {
  computer_science | "Computer Science"
  biochemistry     | "Biochemistry"
  economics        | "Economics"
}

pub Major is Json

// When a term can't hold everything, the planner prefers the courses that are listed first. So the
// major's own come before the general ones, which can wait.
pub table required_courses(major: Major) -> List<Course> {
  :computer_science => [
    :cs_101, :cs_102, :cs_201, :cs_220, :cs_240, :cs_250, :cs_310, :cs_320, :cs_330, :cs_340,
    :cs_360, :cs_490, :cs_491, :math_121, :math_122, :math_210, :math_220, :stat_200, :writ_101,
    :writ_201, :phil_210,
  ]
  :biochemistry     => [
    :chem_111, :chem_112, :chem_221, :chem_222, :chem_340, :bioc_301, :bioc_302, :bioc_490,
    :bioc_491, :bio_101, :bio_210, :bio_330, :phys_131, :math_121, :math_122, :stat_200, :writ_101,
    :writ_201, :phil_210,
  ]
  :economics        => [
    :econ_101, :econ_102, :econ_201, :econ_202, :econ_310, :econ_330, :econ_350, :econ_490,
    :math_121, :stat_200, :writ_101, :writ_201, :phil_210,
  ]
}

// The planner schedules only required courses, and puts them all in person. These tests show that
// that's enough to finish any degree.
test "a degree includes the prerequisites of its courses" (major: Major) {
  required = required_courses(major)
  for course in required {
    expect prerequisites(course).all(needed => required.has(needed))
  }
}

test "every required course has a section in person" (major: Major) {
  expect required_courses(major).all(course => course.sections != :online)
}
