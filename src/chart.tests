import ./pictures {
  attribute, chain, corners, dot_of, main_panel, mark, picture, picture_of, shortened_texts, tip_of,
  words_below,
}
import ./report
import ./samples {
  BenchmarkNumber, FirstYear, Marks, Samples, aside_header, better_header, chained_to, csv_of,
  header, marked_csv, rows_of, shuffled, survey_of,
}
import ./survey { NoMachineFrom }

type Factor = Int where 1 <= it <= 1_000_000

test "changing a benchmark's units changes no byte of the picture" (
  all: Samples,
  factors: [Factor; 4],
  exponents: [i8; 4],
) {
  rows = all.map(one => {
    one.row_with("{one.points * factors[one.benchmark]}e{exponents[one.benchmark]}")
  })

  expect picture(header + rows.join("")) == picture_of(all)
}

test "nor does giving a rate as a time" (all: Samples, timed: BenchmarkNumber) {
  work = 5_342_931_457_063_200  // Every score up to 40 divides this.
  rows = all.map(one => {
    one.row_with(if one.benchmark == timed { "{work / one.points},lower" } else { "{one.points}," })
  })

  expect picture(better_header + rows.join("")) == picture_of(all)
}

test "nor does the order of the rows" (all: Samples, seed: u8) {
  expect picture_of(shuffled(all, seed)) == picture_of(all)
}

test "extreme scores and years still make a picture" {
  drawn = picture(header + "A,1,X,1e-300\nB,2,X,1e300\nB,2,Y,1e-300\nC,9999,Y,1e300\n", "A")
  expect mark(drawn, "C").contains("1e1200×")
  expect not drawn.contains("NaN") and not drawn.contains("inf")
}

test "a name can't become markup" {
  drawn = picture(header + "<script>&,1970,X,1\n")
  expect drawn.contains("&lt;script&gt;&amp;") and not drawn.contains("<script>")
}

test "each machine is drawn once, on the scale or else in the separate panel" (all: Samples) {
  reference = "M{all[0].machine}"
  drawn = picture(csv_of(all), reference)
  linked = chained_to(all[0].machine, all)
  for one in all {
    name = "M{one.machine}"
    expect drawn.count("<title>{name} (") == 1
    expect mark(drawn, name).starts_with("class=\"unlinked\"") == not linked.has(name)
    expect (dot_of(drawn, name).y < axes.bottom) == linked.has(name)
  }
}

test "unlinked machines change nothing above their panel" {
  strays = "P,1972,Z,1\nP,1972,W,1\nQ,1979,Z,5000\nQ,1979,W,2\n"
  (without, with_strays) = (picture(chain, "A"), picture(chain + strays, "A"))
  expect with_strays.contains("Not on the scale") and not without.contains("Not on the scale")
  expect with_strays.contains(">Q (1979): 100×, 95% range ")
  expect main_panel(with_strays) == main_panel(without)
}

test "the separate panel shares the year axis, and widens it if it has to" {
  drawn = picture(chain + "Early,1900,Z,1\nSame,1975,Z,2\nLate,2050,W,1\n", "A")
  expect dot_of(drawn, "Same").x == dot_of(drawn, "B").x
  expect axes.left < dot_of(drawn, "Early").x and dot_of(drawn, "Late").x < axes.right
}

test "a score that disagrees is listed, and its machine is marked" {
  rows = "A,1970,X,1\nA,1970,Y,1\nB,1975,X,2\nB,1975,Y,20\nC,1980,X,9\n"
  drawn = picture(header + rows)
  expect drawn.contains(">B on Y<") and drawn.contains(">10× faster than the other scores predict<")
  expect drawn.contains(">B †<") and drawn.contains(">C<")
  expect picture(chain).contains("no test checks another")
  expect picture(header + rows.replace("Y,20", "Y,2")).contains("within 1%")
}

test "scores set aside have a panel, a count above the plot, and a mark on their machines" {
  drawn = picture(
    aside_header + """
      Ada,1970,Mix,10,
      Bea,1975,Mix,40,
      Bea,1975,Sort,8,<hot>
      Cal,1980,Sort,32,
      Dot,1982,Sort,96,
      Dot,1982,Sort,960,misprint
      Eve,1977,Mix,90,rumor
      Ada,1970,Mix,1,misprint
      """
  )
  expect words_below(drawn, "Scores set aside")[1..] == [
    "Ada on Mix is 10× slower than the scores in use predict (misprint)",
    "Bea on Sort can&#39;t be checked (&lt;hot&gt;)",
    "Eve on Mix can&#39;t be checked (rumor)",
    "Dot on Sort can&#39;t be checked (misprint)",
    "Records that depend on this: Eve, Cal, Dot.",
  ]
  expect drawn.contains("2 machines joined by 1 benchmark, with 4 scores set aside<")
  expect [">Ada ‡<", ">Bea ‡<", ">Cal (1980): ", ">Dot ‡ (1982): ", ">Eve ‡ (1977)<"].all(
    label => drawn.contains(label)
  )
  expect drawn.count(">No score in use<") == 1 and drawn.count(">Tested on Sort<") == 1
}

test "the panel shows ten scores at most, by year, name and benchmark, and counts the rest" {
  count = each(10, 11, 12)
  in_order = ["Zed,1960,X", "ada,1970,a", "ada,1970,B", "Bea,1970,a"].map(
    start => "{start},1,old\n"
  ) + List.filled_by(count - 4, at => "M{at},{1980 + at},X,1,old\n")
  drawn = picture(aside_header + "First,1950,W,1,\n" + in_order.reversed().join(""))
  lines = words_below(drawn, "Scores set aside")[1..]
  expect lines[..10].map(line => line.cut_text(" can").0) == [
    "Zed on X", "ada on a", "ada on B", "Bea on a", "M0 on X", "M1 on X", "M2 on X", "M3 on X",
    "M4 on X", "M5 on X",
  ]
  expect lines[10..].join("") == if count == 10 { "" } else { "And {count - 10} more." }
}

test "long names and reasons stay inside the panel, and no dependent record is left out" {
  (name, reason) = ("Long ".repeat(99), "because ".repeat(99))
  records = List.filled_by(300, at => "M{at},{1971 + at},X,{at + 2},rumor\n")
  rows = "A,1970,X,1,\n{name},1970,{name},1,{reason}\n" + records.join("")
  lines = words_below(picture(aside_header + rows).replace("&#39;", "'"), "Scores set aside")
  expect lines.all(line => fitting.text_width(line) <= axes.right - axes.left)
  expect lines[1].contains(" Long can't be checked (because ") and lines[1].count("…") == 3
  expect lines[1].ends_with("…)")
  expect lines[12..].join(" ")
    == "Records that depend on this: {List.filled_by(300, at => "M{at}").join(", ")}."
}

test "with scores set aside, neither units nor the order of rows change the picture" (
  all: Marks,
  factors: [Factor; 4],
  seed: u8,
) {
  rows = shuffled(all, seed)
    .map(one => one.row_with("{one.sample.points * factors[one.sample.benchmark]}e-3"))
  expect picture(aside_header + rows.join("")) == picture(marked_csv(all))
}

test "an `aside` column that sets nothing aside changes no byte of the picture" (all: Samples) {
  rows = all.map(one => one.row_with("{one.points},{["", "no", "false", "0"][one.points % 4]}"))
  drawn = picture(aside_header + rows.join(""))
  expect drawn == picture_of(all) and not drawn.contains("aside") and not drawn.contains("‡")
}

test "from a year on, just those machines are drawn and counted, and the scale's are as they were" (
  all: Samples,
  year: FirstYear,
) {
  (text, reference) = (csv_of(all), "M{all[0].machine}")
  linked = chained_to(all[0].machine, all)
  shown = Set.of(all.filter(one => one.year() >= year).map(one => "M{one.machine}"))
  if not linked.any(name => shown.has(name)) {
    expect picture(text, reference, from: year) fails NoMachineFrom { .. }
    return
  }

  (whole, drawn) = (picture(text, reference), picture(text, reference, from: year))
  names = Set.of(all.map(one => "M{one.machine}"))
  expect drawn.contains(">Machines from {year} on: {shown.size} of {names.size}.<")
  expect drawn.contains(">Not on the scale<") == shown.any(name => not linked.has(name))

  // One is the key.
  expect drawn.count("class=\"reference\"") == if shown.has(reference) { 2 } else { 1 }
  expect axes.top < corners(drawn, "baseline")[0].y < axes.bottom
  for name in names {
    expect drawn.count("<title>{name} (") == if shown.has(name) { 1 } else { 0 }
    if not shown.has(name) { continue }
    expect axes.left < dot_of(drawn, name).x < axes.right
    if not linked.has(name) { continue }
    expect tip_of(drawn, name) == tip_of(whole, name)
    expect corners(mark(drawn, name), "whisker").all(end => axes.top < end.y < axes.bottom)
  }
}

// With one test there are no cross-checks, so taking rows away changes no other machine's figures.
test "the axes, the staircase and the trend are those of a file without the early, slow machines" {
  later = "A,1970,X,100\nB,1975,X,900\nSlow,1975,X,800\nC,1980,X,7000\nStray,1990,Z,1\n"
  early = "First,1900,X,1e-6\nSecond,1969,X,1\nOld,1800,W,1\nOlder,1850,Z,5\n"
  drawn = picture(header + early + later, "B", from: 1970)
  alone = picture(header + later, "B")
  expect without_earlier_years(drawn) == without_earlier_years(alone)
  expect drawn.contains("6 machines joined by 1 benchmark<")
  expect drawn.contains(">Record before 1970: Second (1969), 0.00111×.<")
}

fn without_earlier_years(drawn: Str) -> List<Str> {
  drawn.lines().filter(
    line => not ["Machines from", "Record before", "joined by"].any(words => line.contains(words))
  )
}

test "the staircase starts at the first record that's shown, and there may be none" {
  rows = header + "A,1970,X,100\nB,1975,X,2\nC,1976,X,30\n"
  drawn = picture(rows + "D,1980,X,200\n", from: 1975)
  expect corners(drawn, "stairs").size == 2 and corners(drawn, "stairs")[0] == dot_of(drawn, "D")
  expect mark(drawn, "D").starts_with("class=\"doubtful_record\"")

  bare = picture(rows, from: 1975)
  expect not bare.contains("class=\"stairs\"") and bare.contains(">A doubling time needs ")
  expect ["B", "C"].all(name => mark(bare, name).starts_with("class=\"also_ran\""))
}

test "a band is measured against its earliest machine that's shown, and bands go in that order" {
  strays = "P,1960,Z,1\nQ,1976,Z,5\nR,1984,Z,20\nS,1965,W,1\nT,1975,W,7\nGone,1974,V,1\n"
  drawn = picture(chain + strays, "A", from: 1975)
  expect [">T (1975)<", ">Q (1976): 1×<", ">R (1984): 4×, 95% range 1.67 to 9.61<"].all(
    label => drawn.contains(label)
  )
  expect dot_of(drawn, "T").y < dot_of(drawn, "Q").y < dot_of(drawn, "R").y
  expect drawn.count("class=\"band\"") == 2 and not drawn.contains("Tested on V")
}

test "machines that aren't shown don't crowd out a name, or count as unnamed" {
  crowd = List.filled_by(200, at => "Clone {at},1960,X,0.5\n")
  drawn = picture(chain + crowd.join(""), "A", from: 1970)
  expect drawn.contains(">Slow<") and not drawn.contains("No room")
  expect drawn.count("Clone") == 1 and drawn.contains(">Record before 1970: Clone 0 (1960), ")
}

test "the panels of scores that disagree or are set aside are those of all years" (
  all: Marks,
  year: FirstYear,
) {
  drawn = picture(marked_csv(all), from: year) catch NoMachineFrom(_) { return }
  heading = "Scores that disagree most"
  expect words_below(drawn, heading) == words_below(picture(marked_csv(all)), heading)
}

test "from a year on, neither units nor the order of rows change the picture" (
  all: Samples,
  factors: [Factor; 4],
  year: FirstYear,
  seed: u8,
) {
  rows = shuffled(all, seed).map(one => one.row_with("{one.points * factors[one.benchmark]}"))
  base = header + "Base,1999,Own,1\nBase,1999,B0,{factors[0]}\n"
  plain = header + "Base,1999,Own,1\nBase,1999,B0,1\n" + rows_of(all)
  expect picture(base + rows.join(""), "Base", from: year) == picture(plain, "Base", from: year)
}

test "two models with long names can be told apart, in the plot and among the scores that disagree" {
  series = "Hewlett-Packard HP 9000 Series 700 Model"
  rows =
    "{series} 720,1991,X,1\n{series} 720,1991,Y,1\n{series} 735,1992,X,2\n{series} 735,1992,Y,20\n"
  texts = shortened_texts(picture(header + rows))
  for model in ["720", "735"] {
    for ending in ["†", "on X", "on Y"] {
      expect texts.any(((words, tip)) => {
        words.starts_with("Hewlett")
          and words.ends_with("Model {model} {ending}")
          and tip.contains("{series} {model}")
      })
    }
  }
}

table Padding | text: Str {
  none_at_all | ""
  short       | " Mk II"
  long        | " Deluxe Tower Workstation with Floating Point Unit, second edition"
  unspaced    | "WWWWWWWWWWWWWWWWWWWWWWWWWWWWWWWWWWWWWWWWWWWWWWWWWW"
  accented    | "e\u{301}\u{6f22}\u{5b57}e\u{301}\u{6f22}\u{5b57}e\u{301}\u{6f22}\u{5b57}e\u{301}"
}

// Its two ends are in no other name.
fn padded_name(letter: Str, number: Int, padding: (Padding, Bool)) -> Text {
  "[{letter}{number}{padding.0.text.repeat(if padding.1 { 5 } else { 1 })}{letter}{number}]"
}

test "wherever a name is shortened, both its ends show, and pointing at it shows it whole" (
  all: Marks,
  machine_paddings: [(Padding, Bool); 7],
  benchmark_paddings: [(Padding, Bool); 4],
  year: FirstYear,
) {
  machines = List.filled_by(7, at => padded_name("M", at, machine_paddings[at]))
  benchmarks = List.filled_by(4, at => padded_name("B", at, benchmark_paddings[at]))
  rows = all.map(one => {
    (machine, benchmark) = (machines[one.sample.machine], benchmarks[one.sample.benchmark])
    "\"{machine}\",{one.sample.year()},\"{benchmark}\",{one.sample.points},{one.aside?.name else ""}\n"
  })

  drawn = picture(aside_header + rows.join(""), from: year) catch NoMachineFrom(_) { return }
  for (words, tip) in shortened_texts(drawn) {
    start = if words.starts_with("Speed as a multiple of ") { axes.margin } else { axes.left }
    expect start + fitting.text_width(words.replace("&#39;", "'")) <= axes.right
    for name in machines + benchmarks {
      expect words.contains(name[..3]) == words.contains(name[name.size - 3..])
      expect not words.contains(name[..3]) or tip.contains(name)
    }
  }
}

test "a band that has no room for all its benchmarks cuts no name short, and its tip has them all" {
  names = List.filled_by(each(2, 30), at => "Long {"x".repeat(99)} test {at.zero_pad(2)}")
  drawn = picture(chain + names.map(name => "Stray,1970,{name},1\n").join(""), "A")
  [(words, tip)] = shortened_texts(drawn) else panic("just one text is shortened")
  listed = words.trim_prefix("Tested on ").trim_suffix(", …").split_text(", ")
  expect tip == names.join(", ") and words.ends_with(", …") == (listed.size < names.size)
  expect listed.size >= 2
  for at, name in listed {
    expect name.starts_with("Long ") and name.ends_with(" test {at.zero_pad(2)}")
  }
}

test "a record that depends on a score set aside keeps both ends, if its name can't be wrapped" {
  name = "Big {"x".repeat(300)} Mark 2"
  drawn = picture(aside_header + "A,1970,X,1,\n{name},1971,X,2,rumor\nC,1972,X,3,rumor\n")
  (words, tip) = shortened_texts(drawn).last() else panic("nothing was shortened")
  expect words.starts_with("Big x") and words.contains("x Mark 2,") and tip.contains(name)
}

test "a title and a reason aren't names, so they lose their ends" {
  long = "Start {"and so on ".repeat(50)}"
  survey = survey_of(aside_header + "A,1970,X,1,\nA,1970,X,2,{long}\n")
  [(title, _), (reason, _)] = shortened_texts(draw(survey, long)) else panic("two are shortened")
  expect title.ends_with("…") and reason.ends_with("…)")
}

test "a chart with no staircase names the record that its machines have to beat" {
  rows = "Big,1976,Mix,1000\nAda,1981,Mix,1\nBea,1984,Mix,4\nCal,1987,Mix,16\n"
  expect picture(header + rows, from: 1980).contains(">Record before 1980: Big (1976), 1×.<")
}

test "the last record before the year is named above the plot, just as the whole report has it" (
  all: Marks,
  year: FirstYear,
) {
  text = marked_csv(all)
  drawn = picture(text, from: year) catch NoMachineFrom(_) { return }
  survey = survey_of(text)
  if survey.main.group.machines.all(machine => machine.year >= year) {
    expect not drawn.contains("Record before")
    return
  }

  (_, some(records)) = report.write(survey).cut_text("Record holders:\n") else panic("no records")
  rows = records.cut_text("\n\n").0.lines().map(line => line.words().list())
  last = rows.last_where(row => row[0].to_int() is some(its_year) and its_year < year)
    else panic("the earliest year has a record")
  sentence = ">Record before {year}: {last[1]} ({last[0]}), {last[2]}×.<"
  line = drawn.lines().first_where(one => one.contains("Record before")) else ""
  expect line.contains(sentence) and attribute(line, "y") < axes.top
}

test "it's named even if a record is shown, and isn't a later also-ran or an unlinked machine" {
  rows =
    "Ada,1970,Mix,10\nBig,1976,Mix,12345\nSlow,1978,Mix,50\nStray,1979,Z,1e9\nDot,1980,Mix,1e6\n"
  drawn = picture(header + rows, from: 1980)
  expect drawn.contains(">Record before 1980: Big (1976), 1,230×.<")
  expect mark(drawn, "Dot").starts_with("class=\"record\"")
}

test "a line needs no tip if its reason gives the shortened name whole" {
  name = "Hewlett-Packard HP 9000 Series 700 Model 720"
  (reason, tip) = each(("see {name} on X", ""), ("see {name}", "{name} on X"))
  drawn = picture(aside_header + "{name},1970,X,1,\n{name},1970,X,2,{reason}\n")
  (words, its_tip) = shortened_texts(drawn).last() else panic("nothing was shortened")
  expect words.ends_with("({reason})") and its_tip == tip
}
