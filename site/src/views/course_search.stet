// What both searches for a course go by.
import text_search
import ../college/catalog { Course }

pub fn is_found_by(course: Course, typed: Str) -> Bool {
  text_search.contains(without_spaces(course.label()), without_spaces(typed))
}

fn without_spaces(text: Str) -> Text {
  var kept = ""
  for letter in text.chars {
    if not letter.is_space() { kept.push_char(letter) }
  }

  kept
}
