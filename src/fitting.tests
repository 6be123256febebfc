import ./axes
import ./chart
import ./pictures { chain, picture, shortened_texts }
import ./samples { FirstYear, Marks, aside_header, header, survey_of }
import ./survey { NoMachineFrom }

const style: Str = embed "style.html"

test "each font has the size that style.html gives it" {
  font = each(Font.all)
  rule = style.lines().first_where(line => line.starts_with("{font.selector} \{")) else ""
  expect rule.contains("font-size: {font.size}px")
  expect rule.contains("bold") == (font.measured_at > font.size)
}

expect shorten("Wren 8", 48.0) == "Wren 8"
expect shorten("Wren 8 Deluxe", 54.0) == "Wren 8…"
expect Name.fit("Wren 8", 48.0).caption() == Caption { words: "Wren 8" }

expect Name.fit("Wren Deluxe 8", 60.0).caption("A ", " †")
  == Caption { words: "A Wre…xe 8 †", tip: "Wren Deluxe 8" }

expect wrap_list("These:", ["Wren 8", "Wren 11", "Supercalculator"], 54.0).map(line => line.words)
  == ["These:", "Wren 8,", "Wren 11,", "Su…ator."]

// --- Shortened text, wherever the chart has it ---

test "two models with long names can be told apart, in the plot and among the scores that disagree" {
  series = "Hewlett-Packard HP 9000 Series 700 Model"
  rows =
    "{series} 720,1991,X,1\n{series} 720,1991,Y,1\n{series} 735,1992,X,2\n{series} 735,1992,Y,20\n"
  texts = shortened_texts(picture(header + rows))
  for model in ["720", "735"] {
    for ending in ["†", "on X", "on Y"] {
      expect texts.any(((words, tip)) => {
        words.starts_with("Hewlett")
          and words.ends_with("Model {model} {ending}")
          and tip.contains("{series} {model}")
      })
    }
  }
}

table Padding | text: Str {
  none_at_all | ""
  short       | " Mk II"
  long        | " Deluxe Tower Workstation with Floating Point Unit, second edition"
  unspaced    | "WWWWWWWWWWWWWWWWWWWWWWWWWWWWWWWWWWWWWWWWWWWWWWWWWW"
  accented    | "e\u{301}\u{6f22}\u{5b57}e\u{301}\u{6f22}\u{5b57}e\u{301}\u{6f22}\u{5b57}e\u{301}"
}

// Its two ends are in no other name.
fn padded_name(letter: Str, number: Int, padding: (Padding, Bool)) -> Text {
  "[{letter}{number}{padding.0.text.repeat(if padding.1 { 5 } else { 1 })}{letter}{number}]"
}

test "wherever a name is shortened, both its ends show, and pointing at it shows it whole" (
  all: Marks,
  machine_paddings: [(Padding, Bool); 7],
  benchmark_paddings: [(Padding, Bool); 4],
  year: FirstYear,
) {
  machines = List.filled_by(7, at => padded_name("M", at, machine_paddings[at]))
  benchmarks = List.filled_by(4, at => padded_name("B", at, benchmark_paddings[at]))
  rows = all.map(one => {
    (machine, benchmark) = (machines[one.sample.machine], benchmarks[one.sample.benchmark])
    "\"{machine}\",{one.sample.year()},\"{benchmark}\",{one.sample.points},{one.aside?.name else ""}\n"
  })

  drawn = picture(aside_header + rows.join(""), from: year) catch NoMachineFrom(_) { return }
  for (words, tip) in shortened_texts(drawn) {
    start = if words.starts_with("Speed as a multiple of ") { axes.margin } else { axes.left }
    expect start + text_width(words.replace("&#39;", "'")) <= axes.right
    for name in machines + benchmarks {
      expect words.contains(name[..3]) == words.contains(name[name.size - 3..])
      expect not words.contains(name[..3]) or tip.contains(name)
    }
  }
}

test "a band that has no room for all its benchmarks cuts no name short, and its tip has them all" {
  names = List.filled_by(each(2, 30), at => "Long {"x".repeat(99)} test {at.zero_pad(2)}")
  drawn = picture(chain + names.map(name => "Stray,1970,{name},1\n").join(""), "A")
  [(words, tip)] = shortened_texts(drawn) else panic("just one text is shortened")
  listed = words.trim_prefix("Tested on ").trim_suffix(", …").split_text(", ")
  expect tip == names.join(", ") and words.ends_with(", …") == (listed.size < names.size)
  expect listed.size >= 2
  for at, name in listed {
    expect name.starts_with("Long ") and name.ends_with(" test {at.zero_pad(2)}")
  }
}

test "a record that depends on a score set aside keeps both ends, if its name can't be wrapped" {
  name = "Big {"x".repeat(300)} Mark 2"
  drawn = picture(aside_header + "A,1970,X,1,\n{name},1971,X,2,rumor\nC,1972,X,3,rumor\n")
  (words, tip) = shortened_texts(drawn).last() else panic("nothing was shortened")
  expect words.starts_with("Big x") and words.contains("x Mark 2,") and tip.contains(name)
}

test "a line needs no tip if its reason gives the shortened name whole" {
  name = "Hewlett-Packard HP 9000 Series 700 Model 720"
  (reason, tip) = each(("see {name} on X", ""), ("see {name}", "{name} on X"))
  drawn = picture(aside_header + "{name},1970,X,1,\n{name},1970,X,2,{reason}\n")
  (words, its_tip) = shortened_texts(drawn).last() else panic("nothing was shortened")
  expect words.ends_with("({reason})") and its_tip == tip
}

test "a title and a reason aren't names, so they lose their ends" {
  long = "Start {"and so on ".repeat(50)}"
  survey = survey_of(aside_header + "A,1970,X,1,\nA,1970,X,2,{long}\n")
  [(title, _), (reason, _)] =
    shortened_texts(chart.draw(survey, long)) else panic("two are shortened")
  expect title.ends_with("…") and reason.ends_with("…)")
}
