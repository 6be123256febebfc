import csv
import ./samples { better_header, every_column, problem, read_csv }
import ./sheet { Sheet }

test "a file has to be CSV, with a header and a score" {
  expect problem("") == "the first row has to name a column \"machine\""
  expect problem("machine,year,score\n") == "the first row has to name a column \"benchmark\""
  expect problem(better_header) == "there are no scores"
  expect problem(better_header + "A,1970,Mix,1,500,higher\n").starts_with("line 2: ")
}

test "a row that has anything in it is never skipped" {
  expect problem(better_header + "A,1970,Mix,1,\n" + each(",,,2,", ",,,,lower", ",,Mix,,", "B,,,,"))
    == "line 3: the year is blank"
  expect problem(better_header + "A,1970,Mix,1,\nB,1980,Mix\n")
    == "line 3: a row has a different number of cells than the header"
}

test "the limits of a year and a score" {
  expect problem(better_header + "A,{each(1, 9999)},Mix,1,") == "none"
  expect problem(better_header + "A,{each(0, 10000)},Mix,1,").starts_with("line 2: the year")
  expect problem(better_header + "A,1970,Mix,1.{"0".repeat(4999)},") == "none"
  expect problem(better_header + "A,1970,Mix,1.{"0".repeat(5000)},")
    .starts_with("line 2: the score")
}

test "of two columns with one name, neither is chosen" {
  expect problem("machine,year,benchmark,score, Score\nA,1970,Mix,1,2\n")
    == "line 1: two columns have the same name"
}

test "only one column can be headed `aside`" {
  expect problem("machine,year,benchmark,score,aside,Aside\nA,1970,Mix,1,,\n")
    == "line 1: two columns have the same name"
}

table Heading | cell: Str       | is_read: Bool {
  note        | "note"          | false
  same_note   | " Note\u{200b}" | false
  source      | "source"        | false
  blank       | ""              | false
  space       | " "             | false
  machine     | "Machine"       | true
  year        | "year"          | true
  benchmark   | "benchmark "    | true
  score       | "SCORE"         | true
  better      | "bet\u{ad}ter"  | true
}

test "more columns, anywhere, change nothing unless one repeats a name that's read" (
  added: List<(Heading, u8)>,
) {
  plain = better_header + "A,1970,Sieve,60,lower\nB,1980,Sieve,15,\nB,1980,Mix,2,"
  for columns in [added, added.filter(((heading, _)) => not heading.is_read)] {
    var rows = csv.rows(plain, ',')
    for (heading, place) in columns {
      for at, edit row in rows {
        row.insert(Int(place) % (row.size + 1), if at == 0 { heading.cell } else { "7" })
      }
    }

    text = rows.map(row => row.join(",")).join("\n")
    if columns.any(((heading, _)) => heading.is_read) {
      expect problem(text) == "line 1: two columns have the same name"
    } else {
      expect read_csv(text) == read_csv(plain)
    }
  }
}

test "any text under `aside` is a reason, apart from the words for no" {
  cases: List<(Text, Text?)> = [
    ("", none),
    (" \u{200b}", none),
    ("No", none),
    ("\u{a0}FAL\u{ad}SE ", none),
    ("0", none),
    ("yes", "yes"),
    ("0.0", "0.0"),
    ("no good", "no good"),
    ("lower", "lower"),
    ("\" From\n an\u{200e}  advert\u{1b}\"", "From an advert\u{fffd}"),
  ]
  (cell, reason) = each(cases)
  sheet = Sheet.read(every_column + "A,1970,Mix,1,,{cell},")
  expect sheet.series[0].readings.map(reading => reading.aside) == [none, reason]
}

test "a name that's just a ditto mark is refused, even if it's set aside, but not one that has more" {
  ditto = each("\"\"\"\"", "\" \"\"\u{a0}\"", "\"\u{200b}\"\"\"")
  aside = each("", "rumor")
  expect problem(every_column + "{ditto},1980,Mix,2,,{aside},")
    == "line 3: the machine is just a ditto mark, so write its name"
  expect problem(every_column + "B,1980,{ditto},2,,{aside},")
    == "line 3: the benchmark is just a ditto mark, so write its name"
  expect problem(every_column + "\"9\"\"\",1980,\"\"\"Mix\"\"\",2,,{ditto},{ditto}") == "none"
}
