// The tick by which she marks a request as sent, and the field for the day that she sent it.
import ../approval_words { approval_name }
import ../rules/answer { Answer }
import ../rules/approvals { Approval, Request }
import ../session
import ./date_field { DateField, Limit }

pub view Tick(answer: Answer, approval: Approval) {
  live sent = answer.question.sent_on(approval)
  live limit = Limit {
    day: session.latest_mark_day,
    name: if session.person == :you { "today" } else { "the day that this answer is for" },
  }

  fn tick(is_sent: Bool) {
    if is_sent {
      session.mark_sent(answer, approval)
    } else {
      session.ask_to_unmark(Request { dropped: answer.dropped, approval })
    }
  }

  <div class="tick screen-only">
    <label class="sent">
      <input
        type="checkbox"
        aria-label="I've sent this request for {approval_name(approval)}"
        checked={@sent is not none}
        on.change={tick(checked)}
      />
      "I've sent this"
    </label>
    if @sent is some(day) {
      <div class="day-sent">
        <span aria-hidden="true">"Day sent"</span>
        <DateField
          key={(session.person, answer.dropped)}
          aria-label="Day sent, for {approval_name(approval)}"
          day={day}
          saved={day}
          limit={@limit}
          on.save={session.date_mark(answer, approval, value else panic("a mark has a day"))}
        />
      </div>
    }
  </div>
}
