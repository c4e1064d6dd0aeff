// What she may have to ask for, and how long each answer takes.
import json { Json }
import time
import ../college/catalog { Course }
import ../college/policy { consent_wait, extension_wait, late_drop_wait, reduced_load_wait }
import ./exceptions { Exception }

// Something that she has to ask for, and that may be refused.
pub type Approval =
  | late_drop
  | consent(Course)
  | reduced_load(Exception)
  | extension(until: time.Date)

pub Approval is Json

// What she sends: a request for one approval, in order to drop one course.
pub data Request { dropped: Course, approval: Approval }
pub Request is Json

pub fn Approval.wait(self) -> Int {
  match self {
    :late_drop => late_drop_wait
    :consent(_) => consent_wait
    :reduced_load(_) => reduced_load_wait
    :extension(_) => extension_wait
  }
}

// This is none only if it would be after the year 9999, where the calendar ends.
pub fn Approval.expected_by(self, sent: time.Date) -> time.Date? {
  claim if result is some(day) {
    day.day_number() == sent.day_number() + @wait()
  } else {
    sent.year == 9999
  }

  sent.plus_days(@wait())
}
