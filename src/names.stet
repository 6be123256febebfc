// How names, headings and other words from the file are tidied and matched.
import printf
import unicode

// Leaves a cell on one line, with single spaces and nothing that could control a terminal.
// Direction marks are dropped, and not replaced, since nobody could see that they were there.
pub fn tidy(cell: Str) -> Text {
  unmarked = without(cell, c => c.is_unsafe_to_print() and unicode.is_default_ignorable(c))
  printf.replace_control_chars(unicode.words(unmarked).join(" "))
}

pub fn looks_blank(cell: Str) -> Bool {
  cell.chars.all(c => c.is_space() or unicode.is_default_ignorable(c))
}

// What a tidied name or word is matched by. Its case and its invisible characters don't count.
pub fn key_of(name: Str) -> Text {
  if name.is_ascii() { return unicode.name_key(name) }
  unicode.name_key(tidy(without(name, c => unicode.is_default_ignorable(c))))
}

fn without(text: Str, is_unwanted: fn(Char) -> Bool) -> Text {
  var kept = ""
  for c in text.chars {
    if not is_unwanted(c) { kept.push_char(c) }
  }

  kept
}
