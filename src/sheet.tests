import ./samples { better_header, every_column, problem, read_csv }

test "a row that can't be used is refused by its line" {
  (row, message) = each(
    (",1980,Mix,2,", "the machine is blank"),
    ("B,1980, ,2,", "the benchmark is blank"),
    ("B,,Mix,2,", "the year is blank"),
    ("B,1980,Mix,,", "the score is blank"),
    ("B,1980s,Mix,2,", "the year has to be a whole number from 1 to 9999"),
    ("B,19800,Mix,2,", "the year has to be a whole number from 1 to 9999"),
    ("B,1980,Mix,0,", "the score has to be a number above 0, such as 12, 0.25 or 1.5e6"),
    ("B,1980,Mix,2,faster", "\"better\" has to be higher, lower or blank"),
    ("B,1980,Mix,2,lower", "\"better\" for Mix contradicts line 2"),
    ("a,1971,Sieve,2,", "A is from 1971 here, but from 1970 on line 2"),
  )
  expect problem(better_header + "A,1970,Mix,1,higher\n" + row) == "line 3: {message}"
}

test "a row that's set aside is checked like any other" {
  (row, message) = each(
    ("B,1980,Mix,,,rumor,", "the score is blank"),
    (",,,,,rumor,", "the year is blank"),
    ("B,1980,Mix,2,lower,rumor,", "\"better\" for Mix contradicts line 2"),
    ("A,1971,Mix,2,,rumor,", "A is from 1971 here, but from 1970 on line 2"),
    (
      "B,1980,Sort,2,,rumor,lower",
      "\"lower\" is in an ignored column, but belongs under \"better\"",
    ),
  )
  expect problem(every_column + row) == "line 3: {message}"
}

test "one row can say that a benchmark is a time" {
  found = read_csv(better_header + "A,1970,Sieve,60,\nB,1980,Sieve,15,Lower\n")
  expect found.entries[0].mean_log() == 0.0
  expect found.entries[1].mean_log().is_near(F64(4).ln(), 1e-12)
}

test "any row can be the one that gives a benchmark's direction" {
  stated = each(0..4)
  rows =
    List.filled_by(4, at => "M{at},1970,Sieve,{at + 1},{if at == stated { "lower" } else { "" }}\n")
  found = read_csv(better_header + rows.join(""))
  expect found.entries[0].mean_log().is_near(F64(4).ln(), 1e-12)
}

table Note    | cell: Str             | is_lower: Bool {
  blank       | ""                    | false
  lower       | "lower"               | true
  capitals    | " LOWER\t"            | true
  from_a_page | "\u{a0}Low\u{200b}er" | true
  higher      | "higher"              | false
  longer      | "lower clock"         | false
  slower      | "slower"              | false
  accented    | "l\u{f6}wer"          | false
}

type Benchmarks = Int where 0 <= it < 3

// A benchmark's `better`, if it has one, is given by just one of its rows.
test "a file is refused at the first `lower` that would be lost, and for no other note" (
  rows: List<(Benchmarks, Note, Note)>,
  stated: [Better?; 3],
  is_stated_last: Bool,
) {
  heading = each("Better?", "", "lower")
  var text = "{heading},machine,year,benchmark,score,better,source\nA,A,1970,Other,1,,\n"
  for at, (benchmark, first, last) in rows {
    others = if is_stated_last { rows[at + 1..] } else { rows[..at] }
    better = if others.any(other => other.0 == benchmark) { none } else { stated[benchmark] }
    name = "{if at % 2 == 0 { "B" } else { "b" }}{benchmark}"
    text.add("{first.cell},Lower,1970,{name},1,{better?.name else ""},{last.cell}\n")
  }

  lost = rows.find_where(
    ((benchmark, first, last)) => stated[benchmark] is none and (first.is_lower or last.is_lower)
  )
  expect problem(text) == match lost {
    some(at) => "line {at + 3}: \"lower\" is in an ignored column, but belongs under \"better\""
    none => "none"
  }
}

test "the notes that count as `lower` are those that would under `better`" (note: Note) {
  found = read_csv(better_header + "A,1970,Sieve,60,{note.cell}") catch _ {
    expect not note.is_lower
    return
  }

  expect (found.benchmarks[0].better == :lower) == note.is_lower
}

test "a `lower` is found under either of two headings with one name" {
  expect problem(
    "machine,year,benchmark,score,note,note\nA,1970,Sieve,60,{each("lower,", ",lower")}"
  ) == "line 2: \"lower\" is in an ignored column, but belongs under \"better\""
}
