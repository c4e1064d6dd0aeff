import ../college/examples { amara, mei, noor, sofia }
import ../college/majors { Major }
import ../helpers {
  Pick, answer_to, date, first_of_march, some_question, some_student, with_some_marks,
}
import ./approvals { Request }
import ./keeping { if_kept }
import ./plan { replan }
import ./student { Student }

fn ask(
  student: Student,
  dropped: Course,
  added: List<Course> = [],
  exception: Exception? = none,
  allows_summer: Bool = false,
  day: time.Date = first_of_march,
) -> Answer {
  question = Question { student, dropped, added, exception, allows_summer, day }
  answer_to(question)
}

test "dropping an online class that didn't count is safe" {
  expect ask(mei(), :arth_110).verdict == :yes
}

test "twelve credits aren't full time if six are online, and the chain costs a year" {
  found = ask(mei(), :cs_240)
  expect found.verdict == :no and found.enrollment == :barred(:no_exception)
  expect found.approvals == [:extension(date("2030-05-14"))]
}

test "a replacement mends this term, and a summer mends the plan" {
  expect ask(mei(), :cs_240, added: [:comm_130]).verdict == :only_if_approved
  expect ask(mei(), :cs_240, allows_summer: true).verdict == :no
  expect ask(mei(), :cs_240, added: [:comm_130], allows_summer: true).verdict == :yes
}

test "a replacement doesn't help if it's online, repeated, out of season or not a late start" {
  tries: List<List<Course>> = [
    [:geog_140],
    [:art_125, :art_125],
    [:envs_160, :art_125],
    [:phil_210],
  ]
  for added in tries { expect ask(mei(), :cs_240, added: added).verdict == :no }
}

test "a replacement that needs consent isn't taken for granted" {
  found = ask(mei(), :cs_240, added: [:cs_295], allows_summer: true)
  expect found.verdict == :only_if_approved and found.approvals == [:consent(:cs_295)]
}

test "an exception that applies still has to be asked for" {
  for (found, grounds) in [
    (ask(mei(), :writ_201, exception: :medical), Exception.medical),
    (ask(noor(), :span_101, exception: :final_term), Exception.final_term),
    (ask(amara(), :writ_101, exception: :first_term), Exception.first_term),
  ] {
    expect found.verdict == :only_if_approved and found.approvals == [:reduced_load(grounds)]
  }
}

test "she isn't sent to ask for an exception that she doesn't need" {
  found = ask(sofia(), :phil_210, exception: :medical)
  expect found.verdict == :yes and found.approvals.is_empty()
}

test "an exception that doesn't apply says why" {
  expect ask(mei(), :cs_240, exception: :first_term).enrollment == :barred(:not_first_term)
  expect ask(noor(), :econ_490, exception: :final_term).enrollment == :barred(:not_final_term)

  var light = amara()
  _ = light.courses.swap_remove(:math_121)
  expect ask(light, :chem_111, exception: :first_term).enrollment == :may_ask(:first_term)
  _ = light.courses.swap_remove(:psyc_101)
  expect ask(light, :chem_111, exception: :first_term).enrollment == :barred(:under_half_time)

  var remote = noor()
  remote.courses[:econ_490] = :passed
  remote.courses[:mus_105] = :passed
  expect ask(remote, :span_101, exception: :final_term).enrollment == :barred(:nothing_in_person)
}

test "graduating on the last day of her stay fits, and a day later doesn't" {
  expect ask(Student { ..mei(), stay_ends: date("2029-05-14") }, :arth_110).verdict == :yes
  expect ask(Student { ..mei(), stay_ends: date("2029-05-13") }, :arth_110).approvals
    == [:extension(date("2029-05-14"))]
}

test "a summer that wouldn't help isn't planned" {
  expect ask(mei(), :arth_110, allows_summer: true).plan == ask(mei(), :arth_110).plan
}

test "there's no answer about a course that she isn't taking, or past the term's limit" {
  question = Question { student: mei(), dropped: :arth_110, day: first_of_march }
  expect answer(question) is not none
  expect answer(Question { ..question, dropped: :cs_101 }) is none
  expect answer(Question { ..question, added: [:res_299, :art_125] }) is none
}

test "any class of any student gets an answer, and dropping it never hastens graduation" (
  major: Major,
  is_fall: Bool,
  history: List<Pick>,
  joined: [(Pick, Bool); 5],
) {
  student = some_student(major, is_fall, history, joined)
  kept = replan(student.standing_after(student.taking()), none)
  for dropped in student.taking() {
    found = ask(student, dropped)
    expect found.plan.last_term().number() >= kept.last_term().number()

    // Her credits are counted here in tenths, straight from her record.
    var in_person = 0, online = 0
    for course, status in student.courses {
      if course == dropped or status == :passed { continue }
      if status == :online or course == :geog_140 {
        online += course.credits.units
      } else {
        in_person += course.credits.units
      }
    }

    expect (found.enrollment is :enough) == (in_person + min(online, 30) >= 120)
    expect found.plan.start.credits.units == student.earned().units + in_person + online
  }
}

test "dropping a course and adding none never looks quicker than keeping it" (seed: u32) {
  found = answer_to(Question { ..some_question(seed), added: [] })
  expect found.plan.last_term().number() >= if_kept(found).plan.last_term().number()
}

// Mei is ill, and sent the request for her extension on this day.
fn with_extension_sent(sent: Str, day: Str, added: List<Course> = []) -> Answer {
  var question = Question {
    student: mei(),
    dropped: :cs_240,
    added,
    exception: :medical,
    day: date(day),
  }

  request = Request { dropped: :cs_240, approval: :extension(date("2030-05-14")) }
  question.mark_sent(request, mei().term, date(sent))
  answer_to(question)
}

test "a sent request is still needed, but no longer counts toward her last day to start" {
  found = with_extension_sent("2027-03-26", "2027-03-27")
  expect found.verdict == :only_if_approved and found.last_start == date("2027-04-06")
  expect found.approvals == [:reduced_load(:medical), :extension(date("2030-05-14"))]
}

test "a request that can't be back by the last day to drop doesn't do away with a late drop" {
  found = with_extension_sent("2027-03-27", "2027-03-27")
  expect found.needs_late_drop() and found.last_start == date("2027-04-30")
}

test "she's too late if a replacement makes her form due before an answer can be back" {
  in_time = with_extension_sent("2027-03-05", "2027-03-20", added: [:comm_130])
  expect in_time.verdict == :only_if_approved and in_time.last_start == date("2027-03-26")
  late = with_extension_sent("2027-03-06", "2027-03-20", added: [:comm_130])
  expect late.verdict == :no and late.last_start == date("2027-03-05")
}

test "marks change no figure, make no yes, and spare her no approval but a late drop" (seed: u32) {
  plain = answer_to(some_question(seed))
  marked = answer_to(with_some_marks(some_question(seed), seed))
  expect marked.classes == plain.classes and marked.plan == plain.plan
  expect (marked.verdict is :yes) == (plain.verdict is :yes)
  expect marked.approvals.filter(each => each != :late_drop)
    == plain.approvals.filter(each => each != :late_drop)

  // Nor is she ever the worse off for having sent something.
  expect marked.verdict is not :no or plain.verdict is :no
}
