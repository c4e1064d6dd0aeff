// A field for a date that the page acts on as she types.
import time
import ../words { date_text }

// The last day that a field takes, and what it's called when a later one is refused.
pub data Limit { day: time.Date, name: Text }

// What the field's contents come to.
type Entry = taken(time.Date) | no_date | after(Limit)

// `before` is what was saved when she began to type, and `entry` is from her last key.
data Typing { before: time.Date?, entry: Entry }

fn Typing.to_save(self) -> time.Date? {
  if @entry is :taken(day) { day } else { @before }
}

fn entry_of(typed: time.Date?, limit: Limit?) -> Entry {
  day = typed else return :no_date

  // The browser sends the years 2, 20 and 202 on the way to 2027.
  if day.year < 1000 { return :no_date }
  if limit is some(last) and day > last.day { :after(last) } else { :taken(day) }
}

// `day` is the one in use, and `saved` is what's stored for it. Typing passes through dates that
// she doesn't mean, and a reload can end it without warning. So each key saves either the date that
// the field now shows, or what was saved before she began.
pub view DateField(
  day: time.Date,
  saved: time.Date?,
  limit: Limit? = none,
  on.save: time.Date?,
  ...input,
) {
  var typed: time.Date? = day
  var typing: Typing? = none
  var refusal: Text? = none

  // Chromium makes a lone 0 into 01 as she moves on from it, and sends that as if she had typed it.
  var has_lone_zero = false

  // Her own keys don't disturb the field, even if they pass through a day that can't be used.
  task follow_other_changes {
    restart on day, saved

    if @typing is some(so_far) and so_far.to_save() == saved { return }
    (@typed, @typing, @refusal) = (day, none, none)
  }

  fn take_input() {
    now = Typing {
      before: if @typing is some(so_far) { so_far.before } else { saved },
      entry: if @has_lone_zero { :no_date } else { entry_of(@typed, limit) },
    }

    @typing = now
    @refusal = if now.entry is :after(last) { "it's after {last.name}" } else { none }
    on.save(now.to_save())
  }

  fn leave() {
    // Until now, she may just not have finished.
    if @typing?.entry == :no_date { @refusal = "it wasn't a complete, real date" }
    (@typed, @typing, @has_lone_zero) = (day, none, false)
  }

  <input
    type="date"
    max="9999-12-31"
    value={edit @typed}
    on.input={take_input()}
    on.blur={leave()}
    on.keyup={if event.key == "0" { @has_lone_zero = @typed is none }}
    on.keydown={if not only_moves(event.key) { @has_lone_zero = false }}
    on.click={@has_lone_zero = false}
    ...
  />
  <div role="status">
    if @refusal is some(reason) {
      <p class="not-taken">"Your date wasn't taken, as {reason}. It's still {date_text(day)}."</p>
    }
  </div>
}

fn only_moves(key: Str) -> Bool { key is "Tab" | "Shift" | "Alt" | "ArrowLeft" | "ArrowRight" }
