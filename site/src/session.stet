// What has been entered, which is saved in the browser, and what follows from it. Each person has a
// question of their own, so looking at an example never disturbs another.
import locale
import storage
import time
import widgets/dialog
import widgets/toasts
import ./approval_words { approval_name }
import ./college/catalog { Course }
import ./people { Person }
import ./rules/answer as answers
import ./rules/approvals { Approval, Request }
import ./rules/exceptions { Exception }
import ./rules/question { Question }
import ./rules/student { Amendment, Status }
import ./saved { Saved }

const store_key = "can-i-drop"

// Before the slot saves over text that it can't read, it copies that here. Any later copy has a
// number after this key.
const copy_key = "can-i-drop.unread"

live store = storage.slot(store_key, Saved())

// This is only watched, and never saved to.
live first_copy = storage.slot(copy_key, "", from_text: as_it_is)

fn as_it_is(text: Str) -> Text? { Text(text) }

var today = local_today()

// One long wait until midnight would miss it if the device slept, or its clock or zone changed. So
// this looks as each second begins.
task keep_up_with_clock {
  loop {
    await sleep(Duration.from_ms(1000 - Clock.now().ms().floor_mod(1000)))
    @today = local_today()
  }
}

pub fn local_today() -> time.Date {
  locale.local_date(Clock.now()) else panic("the device's clock is out of range")
}

pub live person = @store.value.person
pub live asked = @store.value.question_on(@person, @today)
pub live her_day = @asked.day else panic("her day is always settled")
pub live picked_day = @store.value.question_of(@person).day
pub live has_own_record = @store.value.has_question(:you)
pub live student = @asked.student
pub live answer = answers.answer(@asked)
pub live has_unreadable_text = @store.is_unreadable or @first_copy.found is not none

// A mark begins on this day, and can't be dated after it.
pub live latest_mark_day = if @person == :you { @today } else { @her_day }

fn change(make_change: pure fn(edit Question)) { change_for(@person, make_change) }

fn change_for(who: Person, make_change: pure fn(edit Question)) {
  @store.change(saved => saved.change(who, make_change))
}

pub fn show(who: Person) { @store.change(saved => saved.show(who)) }

pub fn drop(course: Course) { change((edit question) => question = question.about(course)) }

pub fn claim_exception(grounds: Exception?) {
  change((edit question) => question.exception = grounds)
}

pub fn pick_day(day: time.Date?) { change((edit question) => question.day = day) }

// Lists a class, or records what she says about it.
pub fn enroll(course: Course, status: Status) {
  change((edit question) => question.enroll(course, status))
}

pub fn remove(course: Course) { change((edit question) => question.remove(course)) }

pub fn set_replacement(course: Course, is_added: Bool) {
  change((edit question) => question = question.with_replacement(course, is_added))
}

pub fn allow_summer(is_allowed: Bool) {
  change((edit question) => question.allows_summer = is_allowed)
}

pub fn adopt(suggestion: Question) {
  change((edit question) => question = question.adopting(suggestion))
}

// The mark is for the answer that she was shown, even if another tab has since saved other choices.
pub fn mark_sent(shown: answers.Answer, approval: Approval) {
  @today = local_today()
  day = @latest_mark_day
  request = Request { dropped: shown.dropped, approval }
  change((edit question) => question.mark_sent(request, shown.question.student.term, day))
}

pub fn date_mark(shown: answers.Answer, approval: Approval, day: time.Date) {
  request = Request { dropped: shown.dropped, approval }
  change((edit question) => question.date_mark(request, shown.question.student.term, day))
}

pub action ask_to_unmark(request: Request) {
  skip if running

  who = @person
  is_sure = await dialog.confirm(
    "Mark this as not sent?",
    detail: "The day that you asked for {approval_name(request.approval)} will be forgotten, and it may be too late to send it now.",
    accept: "Mark as not sent",
    decline: "Leave as sent",
    is_destructive: true,
  )

  if is_sure { change_for(who, (edit question) => question.unmark(request)) }
}

pub fn save_record(who: Person, form: Amendment) {
  @store.change(saved => saved.set_record(who, form))
}

pub fn remove_unreadable_text() {
  // Another tab may have saved over it, with entries that have to stay.
  @store.read_again()
  remove_copies(@store.is_unreadable)
}

pub fn remove_copies(with_original: Bool) {
  claim before Storage.set(_, name, text) { text is none and (name != store_key or with_original) }

  for name in Storage.keys(:local) {
    if name.starts_with(copy_key) or (name == store_key and with_original) {
      _ = Storage.set(:local, name, none)
    }
  }
}

// Puts an example back as it was, or erases her own record and any text that couldn't be read.
pub action start_over() {
  overlap if running

  who = @person
  notice = if who == :you { "Your record is erased." } else { "{who.label} is back as she was." }
  thrown_away = @store.change(saved => saved.forget(who))
  if who == :you { remove_unreadable_text() }
  forgotten = thrown_away else return toasts.show(notice)

  if not await toasts.show_with_button(notice, "Undo") { return }
  if not @store.change(saved => saved.restore(who, forgotten)) {
    toasts.show("That wasn't undone, as it would replace what you've entered since.")
  }
}
