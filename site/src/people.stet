// Whose question the page is showing: one of the examples', or the reader's own.
import json { Json }
import time
import ./college/examples
import ./rules/question { Question }
import ./rules/student { Student }

pub table Person | label: Str | situation: Str {
  mei            | "Mei"      | "A hard required course"
  amara          | "Amara"    | "Her first term"
  sofia          | "Sofia"    | "Time to spare"
  noor           | "Noor"     | "Her last term"
  you            | "You"      | "Your own record"
}

pub Person is Json

pub fn first_question(person: Person) -> Question {
  match person {
    :mei => Question { student: examples.mei(), dropped: :cs_240 }
    :amara => Question { student: examples.amara(), dropped: :math_121 }
    :sofia => Question { student: examples.sofia(), dropped: :phil_210 }
    :noor => Question { student: examples.noor(), dropped: :span_101 }
    // The form for her record replaces all of this before it's shown.
    :you => Question { student: Student { ..examples.mei(), courses: Map() } }
  }
}

// The examples ignore the clock, and take any day.
pub fn day_of(person: Person, picked: time.Date?, today: time.Date) -> time.Date {
  match person {
    :you => if picked is some(day) and day > today { day } else { today }
    :amara => picked else time.Date { year: 2027, month: 10, day: 4 }
    :mei | :sofia | :noor => picked else time.Date { year: 2027, month: 3, day: 1 }
  }
}
