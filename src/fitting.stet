// Measures text, and shortens or wraps it to fit its room on the chart.
import unicode
import ./svg { Caption }

// Each kind of text has a `size` in style.html, under its `selector`, and a test compares the two.
// Bold letters are wider, so the title and a holder's name are measured at a larger size. The
// legend is measured at a smaller one, which packs its keys closer: it only has to leave a gap
// between them, and the estimate is on the wide side.
pub table Font | selector: Str | size: F64 | measured_at: F64 {
  plain        | "svg"         | 12.0      | 12.0
  legend       | "svg"         | 12.0      | 11.0
  name         | ".name"       | 11.0      | 11.0
  holder       | ".holder"     | 12.0      | 12.5
  title        | ".title"      | 26.0      | 28.0
}

// A name, or several, both as there's room to show it and as it's written in full.
pub type Name { pub readonly shown: Text, whole: Text }

// The viewer chooses the font, so this is an estimate, which errs on the wide side.
pub fn text_width(words: Str, font: Font = :plain) -> F64 {
  var ems = 0.0
  for c in words.chars {
    ems += match c {
      ' ' | '.' | ',' | ':' | 'i' | 'j' | 'l' | 'f' | 't' | 'r' | 'I' | '(' | ')' | '/' => 0.34
      'm' | 'w' | 'M' | 'W' | '%' | '@' | '…' => 0.95
      'A'..='Z' => 0.73
      else => 0.59 * F64(unicode.char_width(c))
    }
  }

  ems * font.measured_at
}

// Ends the words with an ellipsis if they'd be wider than `room`. For a name, use `Name.fit`.
pub fn shorten(words: Str, room: F64, font: Font = :plain) -> Text {
  if text_width(words, font) <= room { return words }
  spare = room - text_width("…", font)
  "{first_fitting(unicode.graphemes(words).list(), spare, font).join("").trim_end()}…"
}

// Drops the middle if it has to, since names that begin alike often differ at the end.
pub fn Name.fit(whole: Str, room: F64, font: Font = :plain) -> Name {
  if text_width(whole, font) <= room { return Name { shown: whole, whole } }
  letters = unicode.graphemes(whole).list()
  spare = room - text_width("…", font)
  start = first_fitting(letters, spare / 2.0, font).join("").trim_end()
  end = first_fitting(letters.reversed(), spare - text_width(start, font), font)
  Name { shown: "{start}…{end.reversed().join("").trim_start()}", whole }
}

// Joins names with commas. If they don't fit, the long ones are shortened to share the room, but to
// no less than `least_room`, and an ellipsis stands for any that are still left over.
pub fn Name.fit_list(names: [Text], room: F64, least_room: F64) -> Name {
  whole = names.join(", ")
  if text_width(whole) <= room { return Name { shown: whole, whole } }
  spare = room - text_width(", …")
  share = max(spare / F64(names.size) - text_width(", "), least_room)
  var kept = List<Text>()
  for name in names {
    kept.push(Name.fit(name, share).shown)
    if text_width(kept.join(", ")) > spare {
      kept[kept.size - 1] = "…"
      break
    }
  }

  Name { shown: kept.join(", "), whole }
}

// Names a score, as in "Ada on Mix".
pub fn Name.on(self, benchmark: Name) -> Name {
  Name { shown: "{@shown} on {benchmark.shown}", whole: "{@whole} on {benchmark.whole}" }
}

// Puts the name among other words, with a tip if it was shortened.
pub fn Name.caption(self, before: Str = "", after: Str = "") -> Caption {
  words = "{before}{@shown}{after}"
  if @shown == @whole { return Caption { words } }

  // The other words may give it whole anyway, as the reason for setting a score aside can.
  Caption { words, tip: if words.contains(@whole) { none } else { @whole } }
}

// Makes a sentence of an opening and a list of names, and breaks it at spaces into lines that fit
// in `room`. The opening has to fit. A name is shortened only if it has a word that can't.
pub fn wrap_list(opening: Str, names: [Text], room: F64) -> List<Caption> {
  var lines: List<Caption> = [Caption { words: opening }]
  for at, name in names {
    part = name + if at + 1 < names.size { "," } else { "." }
    if part.words().any(word => text_width(word) > room) {
      lines.push(Name.fit(part, room).caption())
      continue
    }

    for word in part.words() {
      edit last = lines[lines.size - 1]
      if text_width("{last.words} {word}") <= room {
        last.words.add(" {word}")
      } else {
        lines.push(Caption { words: word })
      }
    }
  }

  lines
}

fn first_fitting(letters: [Str], room: F64, font: Font) -> List<Text> {
  var kept = List<Text>(), width = 0.0
  for letter in letters {
    width += text_width(letter, font)
    if width > room { break }
    kept.push(letter)
  }

  kept
}
