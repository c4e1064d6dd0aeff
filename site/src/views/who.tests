import test_tabs { BrowserTab, css, open_tab }
import ../page_helpers {
  click_each, credits_field, enter_own_record, open_on, start_clock_at, store_text, stored_text,
}
import ../people { first_question }

with test_tabs

const notice = "Your saved entries couldn't be read."
const offer = "Remove the unreadable copy"

// Saves a record that mentions her illness, and cuts off its last character.
fn damage_own_record(tab: BrowserTab) {
  enter_own_record(tab, "2031-01-15")
  tab.click("Illness or injury")
  saved = stored_text(tab) else panic("nothing was saved")
  store_text(tab, saved[..saved.size - 1])
  tab.reload()
}

// Whether the browser has the damaged text under any key.
fn has_damaged_text(tab: BrowserTab) -> Bool {
  tab.stored_keys(:local).any(name => (tab.stored(:local, name) else "").contains("2031-01-15"))
}

test "she's told that her saved entries couldn't be read, and can remove them" {
  tab = open_tab("/")
  expect not tab.is_visible(notice)
  damage_own_record(tab)
  expect tab.is_visible(notice) and has_damaged_text(tab)

  tab.click(offer)
  expect not tab.is_visible(notice) and tab.stored_keys(:local).is_empty()
  tab.reload()
  expect not tab.is_visible(notice)
}

type Move = damage | save | reload | remove | erase

// A save that follows damage sets another copy aside, so there may be several.
test "the notice shows for just as long as the browser has any text that couldn't be read" {
  set_time_limit(120s)
  history: List<Move> = [:damage, :save, :damage, :save, :damage]
  moves = history[..each(1..=5)] + [each(Move.all), Move.reload]
  (tab, other) = (open_tab("/"), open_tab("/"))
  var is_kept = false
  for at, move in moves {
    match move {
      :damage => store_text(tab, "2031-01-15, copy {at}")
      :save => tab.click("Noor")
      :reload => tab.reload()
      :remove => tab.click(offer)
      :erase => {
        enter_own_record(tab, "2032-06-30")
        tab.click("Erase")
      }
    }

    is_kept = move == :damage or (is_kept and move is :save | :reload)
    expect has_damaged_text(tab) == is_kept
    expect tab.is_visible(notice) == is_kept and other.is_visible(notice) == is_kept
  }
}

test "removing the copy keeps what she has entered since, and Reset doesn't remove it" {
  tab = open_tab("/")
  damage_own_record(tab)
  tab.click("Reset")
  enter_own_record(tab, "2032-06-30")
  expect has_damaged_text(tab)
  tab.click(offer)
  tab.reload()
  expect not has_damaged_text(tab) and tab.has_text(css(".record"), "30 June 2032")
}

test "a tab that missed a new save doesn't remove that as unreadable" {
  tab = open_tab("/")
  damage_own_record(tab)
  store_text(tab, `{"person":"noor","questions":[]}`, is_heard: false)
  tab.click(offer)
  tab.reload()
  expect tab.attribute("Noor", "aria-pressed") == "true"
}

test "a tab that missed the damage removes it on Erase, and gives notice of it on any other save" {
  tab = open_tab("/")
  enter_own_record(tab, "2032-06-30")
  store_text(tab, "2031-01-15", is_heard: false)
  is_erased = each(true, false)
  tab.click(if is_erased { "Erase" } else { "Noor" })
  expect has_damaged_text(tab) == not is_erased and tab.is_visible(notice) == not is_erased
}

const example_note = "This is an example, which ignores today's date. “You” uses today."

test "an example that she edits after the last day to drop still says that it's an example" {
  start_clock_at("2027-04-20T12:00:00Z")
  tab = open_tab("/")
  tab.click("Edit record")
  expect tab.texts(css("dialog h2")) == ["Mei's record"]
  tab.type(credits_field, "16")
  click_each(tab, ["Save record", "Drop World Art"])
  for is_printing in [false, true] {
    tab.set_printing(is_printing)
    expect tab.texts(css(".dateline p, .stamp"))
      == ["This answer is for 1 March 2027.", example_note, "Yes"]
  }
}

test "an answer is for today or says that it's an example, and a form says whose record it has" {
  set_time_limit(120s)
  who = each(Person.all)
  start_clock_at("2027-04-20T12:00:00Z")
  tab = open_on(first_question(if who == :you { :mei } else { who }), who: who)
  for is_printing in [true, false] {
    tab.set_printing(is_printing)
    expect tab.is_visible("This answer is for 20 April 2027.") != tab.is_visible(example_note)
    expect tab.has_text(css(".verdict"), "example") == (who != :you)
  }

  // The form keeps to its own student, whomever another tab turns to.
  tab.click("Edit record")
  open_tab("/").click(if who == :noor { "Mei" } else { "Noor" })
  heading = if who == :you { "Your record" } else { "{who.label}'s record" }
  expect tab.texts(css("dialog h2")) == [heading] and tab.name_of(css("dialog")) == heading
}
