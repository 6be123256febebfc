import ./samples { better_header, problem }
import ./sheet { Sheet }

test "a line's number counts blank lines, and those inside a cell" {
  expect problem(better_header + "\"A\nMark 2\",1970,Mix,1,\n\n,,,,\nB,1980,Mix,,")
    == "line 6: the score is blank"
}

test "a row has a cell for each column, even an ignored one" {
  row = each("A,1970,Mix,1,", "A,1970,Mix,1,,,", "A,1970,Mix,1,,,,\"", ",,", " ")
  expect problem("\nmachine,year,benchmark,score,note,source\n{row}")
    == "line 3: a row has a different number of cells than the header"
  expect problem("\nmachine,score,score\n{row}") == "line 2: two columns have the same name"
}

const may_be_joined = "a quote may be joining rows, as a ditto mark does"

type Column = Int where 0 <= it < 6
type Ditto = typed | saved

test "whatever ditto marks a file has, each line is read as its own row or the file is refused" (
  dittos: List<(Column, Ditto)?>,
  first_column: Column,
  ends_in_cr_lf: Bool,
) {
  var rows: List<List<Text>> = [["machine", "year", "benchmark", "score", "aside", "source"]]
  for at in 0..=dittos.size { rows.push(["M{at}", "1970", "B{at}", "1", "", "Byte"]) }
  for at, ditto in dittos {
    if ditto is some((column, kind)) {
      rows[at][column] = if kind is :typed { "\"" } else { "\"\"\"\"" }
    }
  }

  lines = rows.map(row => (row[first_column..] + row[..first_column]).join(","))
  sheet = Sheet.read(lines.join(if ends_in_cr_lf { "\r\n" } else { "\n" })) catch _ {
    expect dittos.any(ditto => ditto is some((column, kind)) and (kind is :typed or column < 4))
    return
  }

  read = sheet.series.flat_map(series => {
    series.readings.map(
      one => (Int(one.line), "{sheet.machines[one.machine].name} on {series.name}")
    )
  })

  expect read.sorted() == List.filled_by(rows.size - 1, at => (at + 2, "M{at} on B{at}"))
}

test "two ditto marks in any columns are refused at the first, even in the first row" {
  var rows: List<List<Text>> = [["machine", "year", "benchmark", "score", "aside"]]
  for at in 0..3 { rows.push(["M{at}", "1970", "Mix", "1", ""]) }
  (first, column) = (each(0..3), each(0..5))
  rows[first][column] = "\""

  // Marks in different columns would change the first row's length, which is what it's judged by.
  rows[each(first + 1..4)][if first == 0 { column } else { each(0..5) }] = "\""
  expect problem("\n" + rows.map(row => row.join(",")).join("\n"))
    == "line {first + 2}: {may_be_joined}"
}

test "a ditto mark that runs into a quoted note is refused at its own line, and so is one alone" {
  start = "machine,year,benchmark,score,source\nA,1970,Mix,1,\"\nB,1975,Mix,2,\n"
  expect problem(start + "C,1980,Mix,3,\"Byte, May\"\n") == "line 2: {may_be_joined}"
  expect problem(start) == "line 2: a quote isn't closed"
  expect problem(start.replace("\"", "5\" disk") + "C,1980,Mix,3,8\" disk\n")
    == "line 2: {csv.ErrorKind.bare_quote.message()}"
}

type Commas = Int where 0 <= it <= 5

test "a note of several lines is refused just if two of its row's lines have a row's commas" (
  commas: List<Commas>,
  place: Commas,
) {
  var headings: List<Text> = ["machine", "year", "benchmark", "score"]
  var cells: List<Text> = ["A", "1970", "Mix", "1"]
  headings.insert(place % 5, "note")
  cells.insert(place % 5, "\"{commas.map(count => "a,".repeat(count)).join("\n")}\"")
  row = cells.join(",")
  is_joined = row.lines().count(line => line.count(",") >= 4) >= 2
  expect problem("{headings.join(",")}\n{row}\n")
    == if is_joined { "line 2: {may_be_joined}" } else { "none" }
}
