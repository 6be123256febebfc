// Reads a collector's CSV file into rows, and checks each row by itself.
import ./cells { BadInput, CellReader, at_line, csv_fault }
import ./machine { Machine, Year }
import ./names { key_of, looks_blank, tidy }
import ./score { Score }

pub type Better = higher | lower

pub data Row {
  line: Size,
  machine: Machine,
  benchmark: Text,
  score: Score,
  better: Better?,
  aside: Text?,
  has_stray_lower: Bool,  // Whether an ignored column has just the word "lower".
}

// Each column's heading as it's written, its name in the form that it's matched by, and whether
// it's none of the known ones.
type Header { headings: List<Text>, names: List<Text>, is_ignored: List<Bool> }

const required_columns: List<Text> = ["machine", "year", "benchmark", "score"]
const known_columns: List<Text> = required_columns + ["better", "aside"]
const words_for_in_use: List<Text> = ["", "no", "false", "0"]

pub fn as_text(input: [u8]) -> Str {
  input.utf8() else {
    before = input.split('\n').list().find_where(line => line.utf8() is none)
      else panic("some line has the bad bytes")
    fail at_line(before + 1, "this isn't UTF-8 text")
  }
}

// Whether a file that begins this way is one of scores. It's more forgiving than reading is, since
// scores with a fault in their first row are still worth keeping.
pub fn names_required_columns(first_row: [u8]) -> Bool {
  missing_column(column_names(cells.salvage_first_row(first_row))) is none
}

// Returns the rows, and the ignored columns that have any text. A `csv.named_reader` would refuse
// ignored columns that share a name, so the header is read here.
pub fn read_rows(text: Str) -> (List<Row>, List<Text>) {
  var reader = CellReader(text, least_width: required_columns.size)
  header = read_header(reader)
  var rows = List<Row>(), has_text = List.filled(header.names.size, false)
  while reader.next() {
    if not reader.row().all(cell => cell.is_blank()) { rows.push(header.read_row(reader)) }
    for at, cell in reader.row() { has_text[at] = has_text[at] or not looks_blank(cell) }
  }

  var ignored = List<Text>()
  for at, heading in header.headings {
    if header.is_ignored[at] and has_text[at] {
      ignored.push(if looks_blank(heading) { "column {at + 1}" } else { tidy(heading) })
    }
  }

  (rows, ignored)
}

fn read_header(reader: CellReader) -> Header {
  headings: List<Text> = reader.row()
  names = column_names(headings)
  if known_columns.any(column => names.count(name => name == column) > 1) {
    fail csv_fault(reader.line(), :duplicate_column)
  }

  if missing_column(names) is some(column) {
    fail BadInput { message: "the first row has to name a column \"{column}\"" }
  }

  Header { is_ignored: names.map(name => not known_columns.has(name)), headings, names }
}

fn column_names(headings: [Text]) -> List<Text> { headings.map(heading => key_of(tidy(heading))) }

fn missing_column(names: [Text]) -> Text? {
  required_columns.first_where(column => not names.has(column))
}

fn Header.read_row(self, reader: CellReader) -> Row {
  line = reader.line()
  year = parse_year(@required_cell(reader, "year"))
    else fail at_line(line, "the year has to be a whole number from 1 to 9999")
  score = Score.parse(@required_cell(reader, "score"))
    else fail at_line(line, "the score has to be a number above 0, such as 12, 0.25 or 1.5e6")
  better_word = key_of(@cell(reader, "better") else "")
  better = Better.from_name(better_word)
  if better is none and not better_word.is_empty() {
    fail at_line(line, "\"better\" has to be higher, lower or blank")
  }

  machine = Machine { name: @name_cell(reader, "machine"), year }
  benchmark = @name_cell(reader, "benchmark")
  aside = @reason_set_aside(reader)
  var has_stray_lower = false
  for at, cell in reader.row() {
    if @is_ignored[at] and says_lower(cell) { has_stray_lower = true }
  }

  Row { line, machine, benchmark, score, better, aside, has_stray_lower }
}

fn Header.reason_set_aside(self, reader: CellReader) -> Text? {
  reason = try @cell(reader, "aside")
  if words_for_in_use.has(key_of(reason)) { none } else { reason }
}

// Tidying is slow, so most notes are ruled out first, by a letter or a digit that isn't in the
// word.
fn says_lower(cell: Str) -> Bool {
  not cell.is_empty() and cell.find_in(not_in_lower) is none and key_of(tidy(cell)) == "lower"
}

const not_in_lower =
  ascii_set_where(c => (c.is_letter() or c.is_digit()) and not "lower".has(c.lower_ascii()))

fn Header.cell(self, reader: CellReader, column: Str) -> Text? {
  tidy(reader.row()[try @names.find_where(name => name == column)])
}

fn Header.required_cell(self, reader: CellReader, column: Str) -> Text {
  cell = @cell(reader, column) else panic("the header was checked")
  if looks_blank(cell) { fail at_line(reader.line(), "the {column} is blank") }
  cell
}

fn Header.name_cell(self, reader: CellReader, column: Str) -> Text {
  name = @required_cell(reader, column)
  if name.has('"') and key_of(name) == "\"" {
    fail at_line(reader.line(), "the {column} is just a ditto mark, so write its name")
  }

  name
}

fn parse_year(text: Str) -> Year? { Year.of(try text.to_int()) }
