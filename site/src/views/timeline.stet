// Her day, the days of her requests and the deadlines, in order along a line.
import time
import ../approval_words { approval_name }
import ../rules/answer { Answer }
import ../rules/deadlines { Deadline }
import ../rules/student { Student }
import ../words { capitalized, date_text, deadline_name }

type Kind = her_day | ask_by | sent | deadline | form
data Milestone { day: time.Date, kind: Kind, label: Text }

const most_days_across = 7

pub view Timeline(answer: Answer) {
  milestones = milestones_of(answer)
  days = Set.of(milestones.map(milestone => milestone.day)).keys().sorted()

  <section class="panel timeline">
    <h2>"Your dates"</h2>
    <div class="line" class.crowded={days.size > most_days_across}>
      <ol>
        for at, day in days key at {
          here = milestones.filter(milestone => milestone.day == day)

          // Each day has room for its words, and the rest of the line is shared out to scale.
          <li
            class.hers={day == answer.day}
            class.gone={day < answer.day}
            style.flex-grow={time.days_between(day, days.get(at + 1) else day)}
          >
            <b>{date_text(day)}</b>
            for row, milestone in here key row {
              <span data-kind={milestone.kind}>{milestone.label}</span>
            }
            // Under a request that she has sent, this word could be read as its answer.
            if day < answer.day and here.any(milestone => milestone.kind != :sent) {
              <i>"Passed"</i>
            }
          </li>
        }
      </ol>
    </div>
  </section>
}

fn milestones_of(answer: Answer) -> List<Milestone> {
  student = answer.question.student
  var milestones: List<Milestone> = [
    Milestone { day: answer.day, kind: :her_day, label: "Your day" },
  ]
  for approval in answer.approvals {
    name = approval_name(approval)
    if answer.question.sent_on(approval) is some(day) {
      milestones.push(Milestone { day, kind: :sent, label: "Request sent for {name}" })
      if approval.expected_by(day) is some(expected) {
        milestones.push(Milestone {
          day: expected,
          kind: :sent,
          label: "Answer expected about {name}",
        })
      }
    }

    if answer.ask_by(approval) is some(day) {
      // Once she's too late there's nothing to ask for, so only the days that she missed are drawn.
      if answer.is_too_late() and day >= answer.day { continue }
      milestones.push(Milestone { day, kind: :ask_by, label: "Last day to ask for {name}" })
    }

    if answer.deadline_for(approval) is :end_of_stay {
      milestones.push(last_day(:end_of_stay, student))
    }
  }

  milestones.push(last_day(:to_join, student))
  milestones.push(last_day(:to_drop, student))
  if answer.needs_late_drop() { milestones.push(last_day(:end_of_term, student)) }
  if answer.verdict is not :no {
    label = if answer.needs_late_drop() { "Form due, with a late drop" } else { "Form due" }
    milestones.push(Milestone { day: answer.due, kind: :form, label })
  }

  milestones
}

fn last_day(deadline: Deadline, student: Student) -> Milestone {
  Milestone {
    day: deadline.day(student),
    kind: :deadline,
    label: capitalized(deadline_name(deadline)),
  }
}
