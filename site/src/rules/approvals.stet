// What she may have to ask for, and how soon she has to start to have it back in time.
import json { Json }
import time
import ../college/catalog { Course }
import ../college/policy { consent_wait, extension_wait, late_drop_wait, reduced_load_wait }
import ./exceptions { Exception }

// Something that she has to ask for, and that may be refused.
pub type Approval =
  | late_drop
  | consent(Course)
  | reduced_load(Exception)
  | extension(until: time.Date)

pub Approval is Json

// What she sends: a request for one approval, in order to drop one course.
pub data Request { dropped: Course, approval: Approval }
pub Request is Json

pub fn Approval.wait(self) -> Int {
  match self {
    :late_drop => late_drop_wait
    :consent(_) => consent_wait
    :reduced_load(_) => reduced_load_wait
    :extension(_) => extension_wait
  }
}

// This is none only if it would be after the year 9999, where the calendar ends.
pub fn Approval.expected_by(self, sent: time.Date) -> time.Date? {
  claim if result is some(day) {
    day.day_number() == sent.day_number() + @wait()
  } else {
    sent.year == 9999
  }

  sent.plus_days(@wait())
}

// The day by which she has to have the approval.
pub fn Approval.needed_by(self, due: time.Date, stay_ends: time.Date) -> time.Date {
  if self is :extension(_) and stay_ends < due { stay_ends } else { due }
}

// Asked for on `start`, it's back by the due day, and an extension is back within her stay too.
pub spec fn Approval.is_back_in_time(
  self,
  start: time.Date,
  due: time.Date,
  stay_ends: time.Date,
) -> Bool {
  back = start.day_number() + @wait()
  back <= due.day_number() and (self is not :extension(_) or back <= stay_ends.day_number())
}

pub fn Approval.ask_by(self, due: time.Date, stay_ends: time.Date) -> time.Date {
  claim every start: time.Date { (start <= result) == @is_back_in_time(start, due, stay_ends) }

  @needed_by(due, stay_ends).plus_days(-@wait()) else panic("the year is out of range")
}
