// Whose question the page is showing: one of the examples', or the reader's own.
import json { Json }
import ./college/examples
import ./rules/question { Question }
import ./rules/student { Student }

pub table Person | label: Str | situation: Str {
  mei            | "Mei"      | "A hard required course"
  amara          | "Amara"    | "Her first term"
  sofia          | "Sofia"    | "Time to spare"
  noor           | "Noor"     | "Her last term"
  you            | "You"      | "Your own record"
}

pub Person is Json

pub fn first_question(person: Person) -> Question {
  match person {
    :mei => Question { student: examples.mei(), dropped: :cs_240 }
    :amara => Question { student: examples.amara(), dropped: :math_121 }
    :sofia => Question { student: examples.sofia(), dropped: :phil_210 }
    :noor => Question { student: examples.noor(), dropped: :span_101 }
    // The form for her record replaces all of this before it's shown.
    :you => Question { student: Student { ..examples.mei(), courses: Map() } }
  }
}
