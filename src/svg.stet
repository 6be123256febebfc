// The shapes that the chart is drawn with. Their looks are in style.html, by class.
import markup
import unicode

const style: Html = embed "style.html"

pub data Spot { x: F64, y: F64 }
pub type Anchor = start | middle | end

pub fn document(width: F64, height: F64, title: Str, body: [Html]) -> Text {
  (w, h) = (pixels(width), pixels(height))
  whole: Html = """
    <svg xmlns="http://www.w3.org/2000/svg" width="{w}" height="{h}" viewBox="0 0 {w} {h}">
    <title>{title}</title>
    {style}<rect class="paper" width="{w}" height="{h}"/>
    {body}</svg>

    """
  whole.xml()
}

pub fn line(class: Str, from: Spot, to: Spot) -> Html { path(class, [from, to]) }

pub fn path(class: Str, corners: [Spot]) -> Html {
  points = corners.map(spot => "{pixels(spot.x)},{pixels(spot.y)}").join(" ")
  "<polyline class=\"{class}\" points=\"{points}\"/>\n"
}

pub fn circle(class: Str, center: Spot, radius: F64) -> Html {
  "<circle class=\"{class}\" cx=\"{pixels(center.x)}\" cy=\"{pixels(center.y)}\" r=\"{radius}\"/>\n"
}

pub fn rectangle(class: Str, corner: Spot, width: F64, height: F64) -> Html {
  (x, y, w, h) = (pixels(corner.x), pixels(corner.y), pixels(width), pixels(height))
  "<rect class=\"{class}\" x=\"{x}\" y=\"{y}\" width=\"{w}\" height=\"{h}\"/>\n"
}

// `at` is level with the middle of the letters.
pub fn text(class: Str, at: Spot, words: Str, anchor: Anchor = :start) -> Html {
  (x, y) = (pixels(at.x), pixels(at.y))
  "<text class=\"{class}\" x=\"{x}\" y=\"{y}\" dy=\".35em\" text-anchor=\"{anchor.name}\">{words}</text>\n"
}

pub fn group(class: Str, shapes: [Html]) -> Html { "<g class=\"{class}\">{shapes}</g>\n" }

// A browser shows the tip when the pointer rests on any of the shapes.
pub fn with_tip(class: Str, tip: Str, shapes: [Html]) -> Html {
  "<g class=\"{class}\"><title>{tip}</title>\n{shapes}</g>\n"
}

// The viewer chooses the font, so this is an estimate, which errs on the wide side.
pub fn text_width(words: Str, font_size: F64) -> F64 {
  var ems = 0.0
  for c in words.chars {
    ems += match c {
      ' ' | '.' | ',' | ':' | 'i' | 'j' | 'l' | 'f' | 't' | 'r' | 'I' | '(' | ')' | '/' => 0.34
      'm' | 'w' | 'M' | 'W' | '%' | '@' | '…' => 0.95
      'A'..='Z' => 0.73
      else => 0.59 * F64(unicode.char_width(c))
    }
  }

  ems * font_size
}

// Ends the words with an ellipsis if they'd be wider than `room`.
pub fn shorten(words: Str, font_size: F64, room: F64) -> Text {
  if text_width(words, font_size) <= room { return words }
  var kept = "", width = text_width("…", font_size)
  for letter in unicode.graphemes(words) {
    width += text_width(letter, font_size)
    if width > room { break }
    kept.add(letter)
  }

  "{kept.trim_end()}…"
}

// Breaks a sentence at spaces, into lines that fit in `room`. A word that can't fit is shortened.
pub fn wrap(sentence: Str, font_size: F64, room: F64) -> List<Text> {
  var lines = List<Text>()
  for word in sentence.words() {
    if lines.last() is some(last) and text_width("{last} {word}", font_size) <= room {
      lines[lines.size - 1].add(" {word}")
    } else {
      lines.push(shorten(word, font_size, room))
    }
  }

  lines
}

pub fn Spot.moved(self, right: F64, down: F64) -> Spot { Spot { x: @x + right, y: @y + down } }

fn pixels(length: F64) -> F64 { length.round_to(1) }

expect shorten("Wren 8", 10.0, 40.0) == "Wren 8"
expect shorten("Wren 8 Deluxe", 10.0, 45.0) == "Wren 8…"
expect wrap("Wren 8, Wren 11, Supercalculator", 10.0, 45.0) == ["Wren 8,", "Wren 11,", "Superc…"]
