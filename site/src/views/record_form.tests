import test_tabs { BrowserTab, css, open_tab }
import ../page_helpers {
  credits_field, end_stay, enter_own_record, figures, headline, list_class, open_after,
  passes_field, saved_question, stay_field, store_text, stored_text, toggle_in_record,
}

with test_tabs

fn record_summary(tab: BrowserTab) -> Text { tab.texts(css(".record"))[0] }

fn enter_economics_record(tab: BrowserTab) {
  tab.click("You")
  tab.type("Major", "Economics")
  tab.type("This term", "Fall")
  tab.type("Year", "2027")
  tab.type(stay_field, "2031-01-15")
  tab.type(credits_field, "10.5")
  tab.click("ECON 101 Markets and Prices")
  tab.click("MATH 121 Calculus I")
  tab.type(passes_field, "choir")
  tab.click(css("[role=option]"))
  tab.click("Save record")
}

test "she enters her own record and courses, and gets an answer" {
  tab = open_tab("/")
  enter_economics_record(tab)
  expect record_summary(tab)
    == "Economics, Fall 2027 18.5 credits earned · may stay until 15 January 2031"
  expect tab.is_visible("Start with this term's courses")
  for name in ["micro", "statistics", "spanish", "academic", "maps"] { list_class(tab, name) }

  tab.click("Statistics is in person")
  expect tab.is_visible("Which course might you drop?")
  tab.click("Drop Micro Theory")

  // That leaves her 31.5 credits, and the other 88.5 fit in five terms of 18.
  expect figures(tab) == ["13 of 12 needed", "14 May 2030", "246 days to spare"]
}

test "a form that's half filled or mistaken isn't saved" {
  tab = open_tab("/")
  tab.click("You")
  tab.click("Save record")
  tab.type(stay_field, "2031-01-15")
  for credits in ["", "-3", "1.2", "151"] {
    tab.type(credits_field, credits)
    tab.click("Save record")
    expect tab.count(css("dialog")) == 1
  }

  tab.click("Cancel")
  expect tab.attribute("Mei", "aria-pressed") == "true"
}

test "canceling leaves the record as it was, and saving a longer stay changes the answer" {
  tab = open_after(["Add Public Speaking"])
  tab.click("Edit record")
  tab.type(stay_field, "2030-05-14")
  tab.click("Cancel")
  tab.click("Edit record")
  expect tab.value(stay_field) == "2029-05-31"
  tab.type(stay_field, "2030-05-14")
  tab.click("Save record")
  expect figures(tab) == ["12 of 12 needed", "14 May 2030", "0 days to spare"]
}

test "a record that contradicts her classes gets no answer, and says why" {
  tab = open_tab("/")
  tab.click("Edit record")
  tab.type("This term", "Fall")
  tab.click("MATH 210 Discrete Math")
  tab.click("Save record")
  expect tab.texts(css(".no-answer li")) == [
    "Algorithms doesn't run in Fall 2027.",
    "Algorithms needs Discrete Math, which isn't marked as passed.",
  ]
  expect tab.count(css(".drop .pill")) == 0
}

test "a class that's marked as passed leaves this term, and is counted once" {
  tab = open_tab("/")
  toggle_in_record(tab, "CS 240 Algorithms")
  expect record_summary(tab).contains(" 49.5 credits earned")
  expect tab.count(css(".classes li")) == 4 and tab.is_visible("Which course might you drop?")
}

test "erasing her record can be undone" {
  tab = open_tab("/")
  enter_economics_record(tab)
  tab.click("Erase")
  expect record_summary(tab).starts_with("Computer Science")
  tab.click("Undo")
  tab.reload()
  expect record_summary(tab).starts_with("Economics, Fall 2027")
}

test "Undo doesn't replace a record that she has entered since" {
  tab = open_tab("/")
  enter_economics_record(tab)
  tab.click("Erase")
  enter_own_record(tab, "2032-06-30")
  tab.click("Undo")
  expect record_summary(tab).ends_with("may stay until 30 June 2032")
  expect tab.is_visible("That wasn't undone, as it would replace what you've entered since.")
}

test "Undo doesn't replace what she has entered in another tab" {
  (tab, other) = (open_tab("/"), open_tab("/"))
  tab.click("Drop World Art")
  tab.click("Reset")
  other.click("Remove Statistics")
  tab.click("Undo")
  expect other.count(css(".classes li")) == 4
}

test "pressing Reset twice leaves one Undo, which has her changes" {
  tab = open_after(["Drop World Art", "Reset", "Reset"])
  expect tab.count("Undo") == 1
  tab.click("Undo")
  expect tab.is_checked("Drop World Art")
}

test "a double click on Erase doesn't go on to reset Mei" {
  tab = open_after(["Drop World Art"])
  enter_economics_record(tab)
  tab.double_click("Erase")
  expect tab.is_checked("Drop World Art")
}

test "the keyboard keeps its place after Erase, but not on Mei's Reset" {
  tab = open_tab("/")
  enter_economics_record(tab)
  tab.press_in("Erase", "enter")
  expect tab.is_focused(css(".details"))
}

test "a tab that missed the erasing of her record doesn't make up another" {
  tab = open_tab("/")
  enter_economics_record(tab)
  store_text(tab, `{"person":"mei","questions":[]}`, is_heard: false)
  tab.click(each("Illness or injury", "You"))
  expect tab.attribute("Mei", "aria-pressed") == "true"
  tab.click("You")
  expect tab.value(stay_field) == ""
}

test "resetting an example puts back its first question" {
  tab = open_after(["Remove Algorithms", "Reset"])
  expect tab.is_checked("Drop Algorithms")
}

test "a form that's open keeps to its own student while another tab changes things" {
  (tab, other) = (open_tab("/"), open_tab("/"))
  tab.click("Edit record")
  other.click("Remove World Art")
  other.click("Noor")
  tab.type(credits_field, "20")
  tab.click("Save record")
  expect record_summary(other).starts_with("Computer Science, Spring 2027 50.5 credits")
  expect other.count(css(".classes li")) == 4
  other.click("Noor")
  expect record_summary(other).contains(" 112 credits")
}

test "saving a form that was left open doesn't bring back a longer stay" {
  (tab, other) = (open_tab("/"), open_tab("/"))
  tab.click("Drop World Art")
  tab.click("Edit record")
  end_stay(other, "2028-05-31")
  tab.type(credits_field, "20")
  tab.click("Save record")
  expect record_summary(tab).ends_with("50.5 credits earned · may stay until 31 May 2028")
  expect headline(tab) == "Don't drop World Art until you have 1 approval."
}

type Field = major | term | stay | credits | first_term | new_pass | mistaken_pass | other_pass

fn change_field(tab: BrowserTab, field: Field) {
  match field {
    :major => tab.type("Major", "Biochemistry")
    :term => tab.type("Year", "2028")
    :stay => tab.type(stay_field, "2028-05-31")
    :credits => tab.type(credits_field, "20")
    :first_term => tab.click("This is my first term at the college")
    :new_pass => tab.click("PHIL 210 Ethics")
    :mistaken_pass => tab.click("MATH 122 Calculus II")
    :other_pass => {
      tab.type(css("dialog [role=combobox]"), "choir")
      tab.click(css("[role=option]"))
    }
  }
}

test "two forms that are open at once save what one after the other would" {
  set_time_limit(120s)
  first = each(Field.all)
  second = Field.all[(Int(first) + 1) % Field.all.size]

  in_turn = open_tab("/", browser: "alone")
  for field in [first, second] {
    in_turn.click("Edit record")
    change_field(in_turn, field)
    in_turn.click("Save record")
  }

  (tab, other) = (open_tab("/"), open_tab("/"))
  for (form, field) in [(tab, first), (other, second)] {
    form.click("Edit record")
    change_field(form, field)
  }

  tab.click("Save record")
  other.click("Save record")
  expect saved_question(tab, :mei).student == saved_question(in_turn, :mei).student
}

test "a form that outlasts the erasing of her record saves all that it shows" {
  (tab, other) = (open_tab("/"), open_tab("/"))
  enter_economics_record(tab)
  before = record_summary(tab)
  tab.click("Edit record")
  other.click("Erase")
  tab.click("Save record")
  expect record_summary(other) == before
}

test "a blank form keeps the passes that Undo brings back behind it" {
  tab = open_tab("/")
  enter_economics_record(tab)
  tab.click("Erase")
  tab.click("You")
  tab.click("Undo")
  tab.type(stay_field, "2032-06-30")
  tab.click("Save record")
  expect record_summary(tab).ends_with(" 8 credits earned · may stay until 30 June 2032")
}

test "saying that it's her first term opens the first-term exception" {
  tab = open_after(["Drop Statistics", "First-term difficulty"])
  toggle_in_record(tab, "This is my first term at the college")
  expect headline(tab) == "Don't drop Statistics until you have 1 approval."
}

test "the field for other courses keeps its name, whatever is chosen in it" {
  tab = open_tab("/")
  tab.click("Edit record")
  change_field(tab, :other_pass)
  expect tab.name_of(css("dialog [role=combobox]")) == "Other catalog courses that you've passed"
}

const discard_question = "Discard your changes?"

test "Escape closes an untouched form, and asks first about one that she has changed" {
  tab = open_tab("/")
  before = record_summary(tab)
  tab.click("Edit record")
  tab.press("escape")
  expect tab.count(css("dialog")) == 0

  tab.click("Edit record")
  tab.click("MATH 220 Linear Algebra")
  tab.press("escape")
  expect tab.is_visible(discard_question)
  tab.click("Keep editing")
  expect tab.is_checked("MATH 220 Linear Algebra")

  tab.press("escape")
  tab.click("Discard")
  expect tab.count(css("dialog")) == 0 and record_summary(tab) == before
  tab.click("Edit record")
  expect not tab.is_checked("MATH 220 Linear Algebra")
}

test "Escape asks about a change to any field, in her record or in a blank one" {
  set_time_limit(120s)
  tab = open_tab("/")
  tab.click(each("Edit record", "You"))
  change_field(tab, each(Field.all))
  tab.focus("Save record")
  tab.press("escape")
  expect tab.is_visible(discard_question)
}

test "Escape asks about a change that couldn't be saved yet" {
  (field, text) = each(
    ("This term", "Fall"),
    ("Year", "20"),
    ("Year", ""),
    (stay_field, ""),
    (credits_field, "1.2"),
  )

  tab = open_tab("/")
  tab.click("Edit record")
  tab.type(field, text)
  tab.press("escape")
  expect tab.is_visible(discard_question)
}

test "Escape closes a blank form, or one that she has put back as it was" {
  tab = open_tab("/")
  tab.click("You")
  tab.press("escape")
  expect tab.count(css("dialog")) == 0

  tab.click("Edit record")
  for _ in 0..2 { tab.click("CS 101 Programming I") }
  tab.press("escape")
  expect tab.count(css("dialog")) == 0
}

// Chromium lets a page refuse only so many presses in a row, and then sends one to both dialogs.
// Measuring a button makes this run there.
test "pressing Escape again and again never discards her changes" {
  tab = open_tab("/")
  tab.click("Edit record")
  tab.click("MATH 220 Linear Algebra")
  for _ in 0..7 { tab.press("escape") }
  tab.click("Keep editing")
  expect tab.bounding_box("Save record").width > 0.0
  tab.click("Save record")
  expect record_summary(tab).contains(" 48.5 credits earned")
}

test "Escape asks about a date that she has only begun to type" {
  tab = open_tab("/")
  tab.click("You")
  tab.press_in(stay_field, "1")
  tab.press("escape")
  expect tab.is_visible(discard_question)
}

test "a stay that's typed past a real date to one that doesn't exist isn't saved" {
  tab = open_tab("/")
  tab.click("Edit record")
  tab.focus(stay_field)
  for key in "0431".chars { tab.press("{key}") }
  tab.click("Save record")
  expect tab.count(css("dialog")) == 1 and stored_text(tab) is none
}

test "a reload discards an unsaved form" {
  tab = open_tab("/")
  tab.click("Edit record")
  change_field(tab, :credits)
  tab.reload()
  tab.click("Edit record")
  expect tab.value(credits_field) == "15.0"
}
