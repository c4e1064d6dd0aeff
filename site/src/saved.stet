// What's saved in the browser: each person's question, and whose is showing.
import json { Json }
import time
import ./college/catalog { Course }
import ./people { Person, day_of, first_question }
import ./rules/question { Question }
import ./rules/student { Amendment, look_alike }

// The fields are private, so every handler has to make its change through these methods.
pub type Saved { pub readonly person: Person = :mei, questions: Map<Person, Question> = Map() }
  // No change reaches two people's questions, even by a method that's added later.
  claim every method {
    any who: Person { keeps_others(who, old self, self) }
  }
  // What she has entered stays as it is, until she edits it or throws it away herself.
  claim every method except [change, set_record, forget] {
    every who: Person { not (old @questions).has(who) or keeps(who, old self, self) }
  }
  // She has a record of her own only if she entered one, and isn't shown one that she doesn't have.
  claim every method except [set_record, restore] {
    if @questions.has(:you) { (old @questions).has(:you) }
  }
  claim every method {
    if @person == :you and old @person != :you { @questions.has(:you) }
  }

pub Saved is Json

spec fn keeps_others(who: Person, before: Saved, after: Saved) -> Bool {
  every other: Person { other == who or keeps(other, before, after) }
}

spec fn keeps(who: Person, before: Saved, after: Saved) -> Bool {
  identical(after.questions.get(who), before.questions.get(who))
}

pub fn Saved.new() -> Saved { Saved {} }

pub fn Saved.has_question(self, who: Person) -> Bool { @questions.has(who) }

pub fn Saved.question_of(self, who: Person) -> Question {
  claim if @questions.get(who) is some(question) { identical(result, question) }

  @questions.get(who) else first_question(who)
}

// The question to answer, which is the saved one with her day settled.
pub fn Saved.question_on(self, who: Person, today: time.Date) -> Question {
  spec picked = @question_of(who).day
  claim identical(result, Question { ..@question_of(who), day: result.day })

  // Her own record is never answered for a day that has passed.
  claim result.day is some(day) and (who != :you or day >= today)

  // Otherwise a day that she picked stands. Without one, her own record is for today.
  claim if picked is some(day) and (who != :you or day >= today) {
    result.day == day
  } else {
    who != :you or result.day == today
  }

  question = @question_of(who)
  Question { ..question, day: day_of(who, question.day, today) }
}

// The examples are always there. Her own record may have been erased by another tab.
fn Saved.knows(self, who: Person) -> Bool { who != :you or @questions.has(who) }

pub fn Saved.show(edit self, who: Person) {
  claim if @knows(who) { @person == who }
  claim identical(@questions, old @questions)

  if @knows(who) { @person = who }
}

pub fn Saved.change(edit self, who: Person, make_change: pure fn(edit Question)) {
  claim keeps_others(who, old self, self) and @person == old @person

  if not @knows(who) { return }
  make_change(edit @questions.get_or_insert(who, first_question(who)))
}

pub fn Saved.set_record(edit self, who: Person, form: Amendment) {
  claim keeps_others(who, old self, self) and @person == who
  claim look_alike(
    @question_of(who).student,
    if old @knows(who) { (old @question_of(who)).student.amended(form) } else { form.entered },
  )

  // Saving her record neither answers a question about a class nor forgets her answer.
  claim if old @questions.get(who) is some(was) {
    every course: Course {
      now = @question_of(who).student
      if now.is_taking(course) { now.courses.get(course) == was.student.courses.get(course) }
    }
  }

  record = if @knows(who) { @question_of(who).student.amended(form) } else { copy form.entered }
  @questions.get_or_insert(who, first_question(who)).set_record(record)
  @person = who
}

// Puts an example back as it was, or erases her own record. Returns what was thrown away.
pub fn Saved.forget(edit self, who: Person) -> Question? {
  claim keeps_others(who, old self, self) and not @questions.has(who)
  claim identical(result, (old @questions).get(who))
  claim @person == if who == :you { :mei } else { old @person }

  if who == :you { @person = :mei }
  @questions.swap_remove(who)
}

// Returns false if she has entered something for this person since, which is then kept.
pub fn Saved.restore(edit self, who: Person, question: Question) -> Bool {
  claim keeps_others(who, old self, self) and @person == who
  claim result == not (old @questions).has(who)
  claim if result { identical(@question_of(who), question) }

  @person = who
  if @questions.has(who) { return false }
  @questions[who] = question
  true
}
