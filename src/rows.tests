import ./samples { better_header, every_column, problem, read_csv }
import ./sheet { Sheet }

test "a file has to be CSV, with a header and a score" {
  expect problem("") == "the first row has to name a column \"machine\""
  expect problem("machine,year,score\n") == "the first row has to name a column \"benchmark\""
  expect problem(better_header) == "there are no scores"
  expect problem(better_header + "A,1970,Mix,1,500,higher\n").starts_with("line 2: ")
}

test "a row that has anything in it is never skipped" {
  expect problem(better_header + "A,1970,Mix,1,\n" + each(",,,2,", ",,,,lower", ",,Mix,,", "B,,,,"))
    == "line 3: the year is blank"
  expect problem(better_header + "A,1970,Mix,1,\nB,1980,Mix\n")
    == "line 3: a row has a different number of cells than the header"
}

test "a line's number counts blank lines, and those inside a cell" {
  expect problem(better_header + "\"A\nMark 2\",1970,Mix,1,\n\n,,,,\nB,1980,Mix,,")
    == "line 6: the score is blank"
}

test "a row has a cell for each column, even an ignored one" {
  row = each("A,1970,Mix,1,", "A,1970,Mix,1,,,", "A,1970,Mix,1,,,,\"", ",,", " ")
  expect problem("\nmachine,year,benchmark,score,note,source\n{row}")
    == "line 3: a row has a different number of cells than the header"
  expect problem("\nmachine,score,score\n{row}") == "line 2: two columns have the same name"
}

test "the limits of a year and a score" {
  expect problem(better_header + "A,{each(1, 9999)},Mix,1,") == "none"
  expect problem(better_header + "A,{each(0, 10000)},Mix,1,").starts_with("line 2: the year")
  expect problem(better_header + "A,1970,Mix,1.{"0".repeat(4999)},") == "none"
  expect problem(better_header + "A,1970,Mix,1.{"0".repeat(5000)},")
    .starts_with("line 2: the score")
}

test "of two columns with one name, neither is chosen" {
  expect problem("machine,year,benchmark,score, Score\nA,1970,Mix,1,2\n")
    == "line 1: two columns have the same name"
}

test "only one column can be headed `aside`" {
  expect problem("machine,year,benchmark,score,aside,Aside\nA,1970,Mix,1,,\n")
    == "line 1: two columns have the same name"
}

table Heading | cell: Str       | is_read: Bool {
  note        | "note"          | false
  same_note   | " Note\u{200b}" | false
  source      | "source"        | false
  blank       | ""              | false
  space       | " "             | false
  machine     | "Machine"       | true
  year        | "year"          | true
  benchmark   | "benchmark "    | true
  score       | "SCORE"         | true
  better      | "bet\u{ad}ter"  | true
}

test "more columns, anywhere, change nothing unless one repeats a name that's read" (
  added: List<(Heading, u8)>,
) {
  plain = better_header + "A,1970,Sieve,60,lower\nB,1980,Sieve,15,\nB,1980,Mix,2,"
  for columns in [added, added.filter(((heading, _)) => not heading.is_read)] {
    var rows = csv.rows(plain, ',')
    for (heading, place) in columns {
      for at, edit row in rows {
        row.insert(Int(place) % (row.size + 1), if at == 0 { heading.cell } else { "7" })
      }
    }

    text = rows.map(row => row.join(",")).join("\n")
    if columns.any(((heading, _)) => heading.is_read) {
      expect problem(text) == "line 1: two columns have the same name"
    } else {
      expect read_csv(text) == read_csv(plain)
    }
  }
}

test "any text under `aside` is a reason, apart from the words for no" {
  cases: List<(Text, Text?)> = [
    ("", none),
    (" \u{200b}", none),
    ("No", none),
    ("\u{a0}FAL\u{ad}SE ", none),
    ("0", none),
    ("yes", "yes"),
    ("0.0", "0.0"),
    ("no good", "no good"),
    ("lower", "lower"),
    ("\" From\n an\u{200e}  advert\u{1b}\"", "From an advert\u{fffd}"),
  ]
  (cell, reason) = each(cases)
  sheet = Sheet.read(every_column + "A,1970,Mix,1,,{cell},")
  expect sheet.series[0].readings.map(reading => reading.aside) == [none, reason]
}

const may_be_joined = "a quote may be joining rows, as a ditto mark does"

type Column = Int where 0 <= it < 6
type Ditto = typed | saved

test "whatever ditto marks a file has, each line is read as its own row or the file is refused" (
  dittos: List<(Column, Ditto)?>,
  first_column: Column,
  ends_in_cr_lf: Bool,
) {
  var rows: List<List<Text>> = [["machine", "year", "benchmark", "score", "aside", "source"]]
  for at in 0..=dittos.size { rows.push(["M{at}", "1970", "B{at}", "1", "", "Byte"]) }
  for at, ditto in dittos {
    if ditto is some((column, kind)) {
      rows[at][column] = if kind is :typed { "\"" } else { "\"\"\"\"" }
    }
  }

  lines = rows.map(row => (row[first_column..] + row[..first_column]).join(","))
  sheet = Sheet.read(lines.join(if ends_in_cr_lf { "\r\n" } else { "\n" })) catch _ {
    expect dittos.any(ditto => ditto is some((column, kind)) and (kind is :typed or column < 4))
    return
  }

  read = sheet.series.flat_map(series => {
    series.readings.map(
      one => (Int(one.line), "{sheet.machines[one.machine].name} on {series.name}")
    )
  })

  expect read.sorted() == List.filled_by(rows.size - 1, at => (at + 2, "M{at} on B{at}"))
}

test "two ditto marks in any columns are refused at the first, even in the first row" {
  var rows: List<List<Text>> = [["machine", "year", "benchmark", "score", "aside"]]
  for at in 0..3 { rows.push(["M{at}", "1970", "Mix", "1", ""]) }
  (first, column) = (each(0..3), each(0..5))
  rows[first][column] = "\""

  // Marks in different columns would change the first row's length, which is what it's judged by.
  rows[each(first + 1..4)][if first == 0 { column } else { each(0..5) }] = "\""
  expect problem("\n" + rows.map(row => row.join(",")).join("\n"))
    == "line {first + 2}: {may_be_joined}"
}

test "a ditto mark that runs into a quoted note is refused at its own line, and so is one alone" {
  start = "machine,year,benchmark,score,source\nA,1970,Mix,1,\"\nB,1975,Mix,2,\n"
  expect problem(start + "C,1980,Mix,3,\"Byte, May\"\n") == "line 2: {may_be_joined}"
  expect problem(start) == "line 2: a quote isn't closed"
  expect problem(start.replace("\"", "5\" disk") + "C,1980,Mix,3,8\" disk\n")
    == "line 2: {csv.ErrorKind.bare_quote.message()}"
}

type Commas = Int where 0 <= it <= 5

test "a note of several lines is refused just if two of its row's lines have a row's commas" (
  commas: List<Commas>,
  place: Commas,
) {
  var headings: List<Text> = ["machine", "year", "benchmark", "score"]
  var cells: List<Text> = ["A", "1970", "Mix", "1"]
  headings.insert(place % 5, "note")
  cells.insert(place % 5, "\"{commas.map(count => "a,".repeat(count)).join("\n")}\"")
  row = cells.join(",")
  is_joined = row.lines().count(line => line.count(",") >= 4) >= 2
  expect problem("{headings.join(",")}\n{row}\n")
    == if is_joined { "line 2: {may_be_joined}" } else { "none" }
}

test "a name that's just a ditto mark is refused, even if it's set aside, but not one that has more" {
  ditto = each("\"\"\"\"", "\" \"\"\u{a0}\"", "\"\u{200b}\"\"\"")
  aside = each("", "rumor")
  expect problem(every_column + "{ditto},1980,Mix,2,,{aside},")
    == "line 3: the machine is just a ditto mark, so write its name"
  expect problem(every_column + "B,1980,{ditto},2,,{aside},")
    == "line 3: the benchmark is just a ditto mark, so write its name"
  expect problem(every_column + "\"9\"\"\",1980,\"\"\"Mix\"\"\",2,,{ditto},{ditto}") == "none"
}
