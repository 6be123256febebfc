import ./pictures {
  attribute, chain, corners, dot_of, mark, picture, picture_of, tip_of, words_below,
}
import ./report
import ./samples {
  BenchmarkNumber, FirstYear, Marks, Samples, aside_header, better_header, chained_to, csv_of,
  header, marked_csv, rows_of, shuffled, survey_of,
}
import ./survey { NoMachineFrom }

// --- What doesn't change the picture ---

type Factor = Int where 1 <= it <= 1_000_000

test "changing a benchmark's units changes no byte of the picture" (
  all: Samples,
  factors: [Factor; 4],
  exponents: [i8; 4],
) {
  rows = all.map(one => {
    one.row_with("{one.points * factors[one.benchmark]}e{exponents[one.benchmark]}")
  })

  expect picture(header + rows.join("")) == picture_of(all)
}

test "nor does giving a rate as a time" (all: Samples, timed: BenchmarkNumber) {
  work = 5_342_931_457_063_200  // Every score up to 40 divides this.
  rows = all.map(one => {
    one.row_with(if one.benchmark == timed { "{work / one.points},lower" } else { "{one.points}," })
  })

  expect picture(better_header + rows.join("")) == picture_of(all)
}

test "nor does the order of the rows" (all: Samples, seed: u8) {
  expect picture_of(shuffled(all, seed)) == picture_of(all)
}

test "with scores set aside, neither units nor the order of rows change the picture" (
  all: Marks,
  factors: [Factor; 4],
  seed: u8,
) {
  rows = shuffled(all, seed)
    .map(one => one.row_with("{one.sample.points * factors[one.sample.benchmark]}e-3"))
  expect picture(aside_header + rows.join("")) == picture(marked_csv(all))
}

test "from a year on, neither units nor the order of rows change the picture" (
  all: Samples,
  factors: [Factor; 4],
  year: FirstYear,
  seed: u8,
) {
  rows = shuffled(all, seed).map(one => one.row_with("{one.points * factors[one.benchmark]}"))
  base = header + "Base,1999,Own,1\nBase,1999,B0,{factors[0]}\n"
  plain = header + "Base,1999,Own,1\nBase,1999,B0,1\n" + rows_of(all)
  expect picture(base + rows.join(""), "Base", from: year) == picture(plain, "Base", from: year)
}

test "an `aside` column that sets nothing aside changes no byte of the picture" (all: Samples) {
  rows = all.map(one => one.row_with("{one.points},{["", "no", "false", "0"][one.points % 4]}"))
  drawn = picture(aside_header + rows.join(""))
  expect drawn == picture_of(all) and not drawn.contains("aside") and not drawn.contains("‡")
}

// --- Odd input ---

test "extreme scores and years still make a picture" {
  drawn = picture(header + "A,1,X,1e-300\nB,2,X,1e300\nB,2,Y,1e-300\nC,9999,Y,1e300\n", "A")
  expect mark(drawn, "C").contains("1e1200×")
  expect not drawn.contains("NaN") and not drawn.contains("inf")
}

test "a name can't become markup" {
  drawn = picture(header + "<script>&,1970,X,1\n")
  expect drawn.contains("&lt;script&gt;&amp;") and not drawn.contains("<script>")
}

// --- What --from shows ---

test "from a year on, just those machines are drawn and counted, and the scale's are as they were" (
  all: Samples,
  year: FirstYear,
) {
  (text, reference) = (csv_of(all), "M{all[0].machine}")
  linked = chained_to(all[0].machine, all)
  shown = Set.of(all.filter(one => one.year() >= year).map(one => "M{one.machine}"))
  if not linked.any(name => shown.has(name)) {
    expect picture(text, reference, from: year) fails NoMachineFrom { .. }
    return
  }

  (whole, drawn) = (picture(text, reference), picture(text, reference, from: year))
  names = Set.of(all.map(one => "M{one.machine}"))
  expect drawn.contains(">Machines from {year} on: {shown.size} of {names.size}.<")
  expect drawn.contains(">Not on the scale<") == shown.any(name => not linked.has(name))

  // One is the key.
  expect drawn.count("class=\"reference\"") == if shown.has(reference) { 2 } else { 1 }
  expect axes.top < corners(drawn, "baseline")[0].y < axes.bottom
  for name in names {
    expect drawn.count("<title>{name} (") == if shown.has(name) { 1 } else { 0 }
    if not shown.has(name) { continue }
    expect axes.left < dot_of(drawn, name).x < axes.right
    if not linked.has(name) { continue }
    expect tip_of(drawn, name) == tip_of(whole, name)
    expect corners(mark(drawn, name), "whisker").all(end => axes.top < end.y < axes.bottom)
  }
}

// With one test there are no cross-checks, so taking rows away changes no other machine's figures.
test "the axes, the staircase and the trend are those of a file without the early, slow machines" {
  later = "A,1970,X,100\nB,1975,X,900\nSlow,1975,X,800\nC,1980,X,7000\nStray,1990,Z,1\n"
  early = "First,1900,X,1e-6\nSecond,1969,X,1\nOld,1800,W,1\nOlder,1850,Z,5\n"
  drawn = picture(header + early + later, "B", from: 1970)
  alone = picture(header + later, "B")
  expect without_earlier_years(drawn) == without_earlier_years(alone)
  expect drawn.contains("6 machines joined by 1 benchmark<")
  expect drawn.contains(">Record before 1970: Second (1969), 0.00111×.<")
}

fn without_earlier_years(drawn: Str) -> List<Str> {
  drawn.lines().filter(
    line => not ["Machines from", "Record before", "joined by"].any(words => line.contains(words))
  )
}

test "the staircase starts at the first record that's shown, and there may be none" {
  rows = header + "A,1970,X,100\nB,1975,X,2\nC,1976,X,30\n"
  drawn = picture(rows + "D,1980,X,200\n", from: 1975)
  expect corners(drawn, "stairs").size == 2 and corners(drawn, "stairs")[0] == dot_of(drawn, "D")
  expect mark(drawn, "D").starts_with("class=\"doubtful_record\"")

  bare = picture(rows, from: 1975)
  expect not bare.contains("class=\"stairs\"") and bare.contains(">A doubling time needs ")
  expect ["B", "C"].all(name => mark(bare, name).starts_with("class=\"also_ran\""))
}

test "a band is measured against its earliest machine that's shown, and bands go in that order" {
  strays = "P,1960,Z,1\nQ,1976,Z,5\nR,1984,Z,20\nS,1965,W,1\nT,1975,W,7\nGone,1974,V,1\n"
  drawn = picture(chain + strays, "A", from: 1975)
  expect [">T (1975)<", ">Q (1976): 1×<", ">R (1984): 4×, 95% range 1.67 to 9.61<"].all(
    label => drawn.contains(label)
  )
  expect dot_of(drawn, "T").y < dot_of(drawn, "Q").y < dot_of(drawn, "R").y
  expect drawn.count("class=\"band\"") == 2 and not drawn.contains("Tested on V")
}

test "machines that aren't shown don't crowd out a name, or count as unnamed" {
  crowd = List.filled_by(200, at => "Clone {at},1960,X,0.5\n")
  drawn = picture(chain + crowd.join(""), "A", from: 1970)
  expect drawn.contains(">Slow<") and not drawn.contains("No room")
  expect drawn.count("Clone") == 1 and drawn.contains(">Record before 1970: Clone 0 (1960), ")
}

test "the panels of scores that disagree or are set aside are those of all years" (
  all: Marks,
  year: FirstYear,
) {
  drawn = picture(marked_csv(all), from: year) catch NoMachineFrom(_) { return }
  heading = "Scores that disagree most"
  expect words_below(drawn, heading) == words_below(picture(marked_csv(all)), heading)
}

// --- The record before that year ---

test "a chart with no staircase names the record that its machines have to beat" {
  rows = "Big,1976,Mix,1000\nAda,1981,Mix,1\nBea,1984,Mix,4\nCal,1987,Mix,16\n"
  expect picture(header + rows, from: 1980).contains(">Record before 1980: Big (1976), 1×.<")
}

test "the last record before the year is named above the plot, just as the whole report has it" (
  all: Marks,
  year: FirstYear,
) {
  text = marked_csv(all)
  drawn = picture(text, from: year) catch NoMachineFrom(_) { return }
  survey = survey_of(text)
  if survey.main.group.machines.all(machine => machine.year >= year) {
    expect not drawn.contains("Record before")
    return
  }

  (_, some(records)) = report.write(survey).cut_text("Record holders:\n") else panic("no records")
  rows = records.cut_text("\n\n").0.lines().map(line => line.words().list())
  last = rows.last_where(row => row[0].to_int() is some(its_year) and its_year < year)
    else panic("the earliest year has a record")
  sentence = ">Record before {year}: {last[1]} ({last[0]}), {last[2]}×.<"
  line = drawn.lines().first_where(one => one.contains("Record before")) else ""
  expect line.contains(sentence) and attribute(line, "y") < axes.top
}

test "it's named even if a record is shown, and isn't a later also-ran or an unlinked machine" {
  rows =
    "Ada,1970,Mix,10\nBig,1976,Mix,12345\nSlow,1978,Mix,50\nStray,1979,Z,1e9\nDot,1980,Mix,1e6\n"
  drawn = picture(header + rows, from: 1980)
  expect drawn.contains(">Record before 1980: Big (1976), 1,230×.<")
  expect mark(drawn, "Dot").starts_with("class=\"record\"")
}
