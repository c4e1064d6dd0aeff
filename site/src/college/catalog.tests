test "a course's code is the same as its name in the source" {
  for course in Course.all {
    expect course.code == course.name.upper_ascii().replace("_", " ")
  }
}

test "an offering's label names just the seasons in which it runs" {
  for offering in Offering.all {
    for season in Season.all {
      expect is_in_season(offering, season) == offering.label.lower_ascii().contains(season.name)
    }
  }
}

test "a course is open only in its season, and with all of its prerequisites" {
  expect Course.cs_240.is_open(:spring, [:math_210, :cs_201])
  expect not Course.cs_240.is_open(:fall, [:math_210, :cs_201])
  expect not Course.cs_240.is_open(:spring, [:cs_201])
}
