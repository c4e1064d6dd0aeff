fn in_person(course: Course) -> Class { Class { course, is_online: false } }

fn online(course: Course) -> Class { Class { course, is_online: true } }

test "half credits add up exactly" {
  load = load_of([:chem_111, :cs_220, :bio_330, :mus_105, Course.pe_110].map(in_person))
  expect load.enrolled == 12 and load.counted == 12
}

test "only the first three online credits count" {
  load = load_of([online(:cs_250), in_person(:cs_240), online(:arth_110)])
  expect load.enrolled == 10 and load.counted == 7
  expect load.shares.map(share => credits_text(share.counted)) == ["3", "4", "0"]
}

test "a class that crosses the cap counts in part" {
  load = load_of([online(:mus_105), online(:span_101)])
  expect load.shares.map(share => credits_text(share.counted)) == ["1", "2"]
}

expect load_of([]).counted == 0
expect credits_text(12) == "12" and credits_text(11.5) == "11.5" and credits_text(0.5) == "0.5"
