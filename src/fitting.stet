// Measures text, and shortens or wraps it to fit its room on the chart.
import unicode

// The viewer chooses the font, so this is an estimate, which errs on the wide side.
pub fn text_width(words: Str, font_size: F64) -> F64 {
  var ems = 0.0
  for c in words.chars {
    ems += match c {
      ' ' | '.' | ',' | ':' | 'i' | 'j' | 'l' | 'f' | 't' | 'r' | 'I' | '(' | ')' | '/' => 0.34
      'm' | 'w' | 'M' | 'W' | '%' | '@' | '…' => 0.95
      'A'..='Z' => 0.73
      else => 0.59 * F64(unicode.char_width(c))
    }
  }

  ems * font_size
}

// Ends the words with an ellipsis if they'd be wider than `room`. For a name, use `shorten_name`.
pub fn shorten(words: Str, font_size: F64, room: F64) -> Text {
  if text_width(words, font_size) <= room { return words }
  spare = room - text_width("…", font_size)
  "{first_fitting(unicode.graphemes(words).list(), font_size, spare).join("").trim_end()}…"
}

// Drops the middle, since names that begin alike often differ at the end. Draw it with
// `svg.naming`.
pub fn shorten_name(name: Str, font_size: F64, room: F64) -> Text {
  if text_width(name, font_size) <= room { return name }
  letters = unicode.graphemes(name).list()
  spare = room - text_width("…", font_size)
  start = first_fitting(letters, font_size, spare / 2.0).join("").trim_end()
  end = first_fitting(letters.reversed(), font_size, spare - text_width(start, font_size))
  "{start}…{end.reversed().join("").trim_start()}"
}

// Joins names with commas. If they don't fit, the long ones are shortened to share the room, but to
// no less than `least_room`, and an ellipsis stands for any that are still left over.
pub fn list_names(names: [Text], font_size: F64, room: F64, least_room: F64) -> Text {
  whole = names.join(", ")
  if text_width(whole, font_size) <= room { return whole }
  spare = room - text_width(", …", font_size)
  share = max(spare / F64(names.size) - text_width(", ", font_size), least_room)
  var kept = List<Text>()
  for name in names {
    kept.push(shorten_name(name, font_size, share))
    if text_width(kept.join(", "), font_size) > spare {
      kept[kept.size - 1] = "…"
      break
    }
  }

  kept.join(", ")
}

// `shortened` is the whole of the name that begins the line, if that had to be shortened.
pub data Line { words: Text, shortened: Text = "" }

// Breaks a sentence at spaces, into lines that fit in `room`. Each name is a part of its own, and
// is shortened if it has a word that can't fit.
pub fn wrap(parts: [Text], font_size: F64, room: F64) -> List<Line> {
  var lines = List<Line>()
  for part in parts {
    if part.words().any(word => text_width(word, font_size) > room) {
      lines.push(Line { words: shorten_name(part, font_size, room), shortened: part })
      continue
    }

    for word in part.words() {
      if lines.last() is some(last) and text_width("{last.words} {word}", font_size) <= room {
        lines[lines.size - 1].words.add(" {word}")
      } else {
        lines.push(Line { words: word })
      }
    }
  }

  lines
}

fn first_fitting(letters: [Str], font_size: F64, room: F64) -> List<Text> {
  var kept = List<Text>(), width = 0.0
  for letter in letters {
    width += text_width(letter, font_size)
    if width > room { break }
    kept.push(letter)
  }

  kept
}

expect shorten("Wren 8", 10.0, 40.0) == "Wren 8"
expect shorten("Wren 8 Deluxe", 10.0, 45.0) == "Wren 8…"
expect shorten_name("Wren 8", 10.0, 40.0) == "Wren 8"
expect shorten_name("Wren Deluxe 8", 10.0, 50.0) == "Wre…xe 8"

expect wrap(["Wren 8,", "Wren 11,", "Supercalculator"], 10.0, 45.0).map(line => line.words)
  == ["Wren 8,", "Wren 11,", "Su…lator"]
