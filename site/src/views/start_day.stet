// The field for her day.
import ../session
import ../words { date_text }

const field_id = "her-day"

pub fn go_to_day_field() {
  Window.focus(field_id)
  Window.scroll_into_view(field_id)
}

pub view StartDay() {
  // Typing 15 passes through the 1st, which may have passed. So the field has a var of its own, and
  // isn't put back to her day until she leaves it.
  var typed = session.asked.day
  var is_typing = false

  task follow_her_day {
    restart on session.asked.day

    if not (@is_typing and @typed == session.picked_day) { @typed = session.asked.day }
  }

  fn pick() {
    @is_typing = true

    // The browser sends the years 2, 20 and 202 on the way to 2027.
    if @typed is some(day) and day.year >= 1000 { session.pick_day(day) }
  }

  <input
    id={field_id}
    type="date"
    max="9999-12-31"
    aria-label="When would you start?"
    aria-describedby="day-hint"
    value={edit @typed}
    on.input={pick()}
    on.blur={
      @is_typing = false
      @typed = session.asked.day
    }
  />
  <p id="day-hint" class="hint">
    "The day that you send your requests, or hand in the form if you need none. "
    if session.person == :you { "It's today, unless you pick a later day." }
  </p>
  <div role="status">
    if session.picked_day is some(picked) and picked != session.asked.day {
      <p class="passed">"{date_text(picked)} has passed, so your day is today."</p>
    }
  </div>
}
