// What the tests of the drawing share: making a chart, and reading its SVG back.
import ./chart
import ./machine { Year }
import ./samples { Samples, csv_of, header, survey_of }
import ./svg { Spot }

pub const chain = header + "A,1970,X,1\nB,1975,X,10\nB,1975,Y,3\nSlow,1977,Y,1\nC,1980,Y,30\n"

pub fn picture(text: Str, reference: Text? = none, from: Year? = none) -> Text {
  chart.draw(survey_of(text, reference, from: from), "Title")
}

pub fn picture_of(all: Samples) -> Text { picture(csv_of(all)) }

// Returns the class and the shapes of the machine whose tip begins this way.
pub fn mark(drawn: Str, name: Str) -> Str {
  drawn.split_text("<g ").first_where(part => part.contains("<title>{name} ("))
    else panic("no {name}")
}

pub fn tip_of(drawn: Str, name: Str) -> Str { mark(drawn, name).lines()[0] }

pub fn dot_of(drawn: Str, name: Str) -> Spot {
  Spot { x: attribute(mark(drawn, name), "cx"), y: attribute(mark(drawn, name), "cy") }
}

// Returns the corners of the first line of this class.
pub fn corners(drawn: Str, class: Str) -> List<Spot> {
  (_, some(rest)) = drawn.cut_text("class=\"{class}\" points=\"") else panic("there's no {class}")
  rest.cut('"').0.words().map(pair => {
    numbers = pair.split(',').map(number => number.to_float() else panic("that's no number"))
    Spot { x: numbers[0], y: numbers[1] }
  })
}

pub fn attribute(shape: Str, name: Str) -> F64 {
  (_, some(rest)) = shape.cut_text(" {name}=\"") else panic("there's no {name}")
  rest.cut('"').0.to_float() else panic("that's no number")
}

// The lines from the title to the end of the legend.
pub fn main_panel(drawn: Str) -> List<Str> {
  lines = drawn.lines()
  first = lines.find_where(line => line.contains("class=\"title\"")) else panic("no title")
  last = lines.find_where(line => line.contains("Trend of the records")) else panic("no legend")
  lines[first..last]
}

// The words of each text that comes after a panel's heading, to the end of the chart.
pub fn words_below(drawn: Str, heading: Str) -> List<Text> {
  (_, some(rest)) = drawn.cut_text("{heading}</text>\n") else panic("there's no such panel")
  rest.lines().filter_map(line => "{try words_of(line)}")
}

// The words of each text that has an ellipsis, and the tip that pointing at it shows.
pub fn shortened_texts(drawn: Str) -> List<(Str, Str)> {
  var found = List<(Str, Str)>(), tip: Str = ""
  for line in drawn.lines() {
    if line.starts_with("<g ") and line.cut_text("<title>").1 is some(rest) {
      tip = rest.cut('<').0
    }

    if line.contains("</g>") { tip = "" }
    if words_of(line) is some(words) and words.contains("…") { found.push((words, tip)) }
  }

  found
}

fn words_of(line: Str) -> Str? { line.strip_suffix("</text>")?.cut('>').1 }
