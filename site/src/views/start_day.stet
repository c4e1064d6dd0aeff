// The field for her day.
import ../session
import ../words { date_text }
import ./date_field { DateField }

const field_id = "her-day"

pub fn go_to_day_field() {
  Window.focus(field_id)
  Window.scroll_into_view(field_id)
}

pub view StartDay() {
  <DateField
    id={field_id}
    style.width="100%"
    aria-label="When would you start?"
    aria-describedby="day-hint"
    day={session.her_day}
    saved={session.picked_day}
    on.save={session.pick_day(value)}
  />
  <p id="day-hint" class="hint">
    "The day that you send your requests, or hand in the form if you need none. "
    if session.person == :you { "It's today, unless you pick a later day." }
  </p>
  <div role="status">
    if session.picked_day is some(picked) and picked != session.her_day {
      <p class="passed">"{date_text(picked)} has passed, so your day is today."</p>
    }
  </div>
}
