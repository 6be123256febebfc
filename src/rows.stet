// Reads a collector's CSV file into rows, and checks each row by itself.
import ./cells { BadInput, CellReader, at_line, csv_fault }
import ./machine { Machine, Year }
import ./names { key_of, looks_blank, tidy }
import ./score { Score }

pub type Better = higher | lower

pub data Row {
  line: Size,
  machine: Machine,
  benchmark: Text,
  score: Score,
  better: Better?,
  aside: Text?,
  has_stray_lower: Bool,  // Whether an ignored column has just the word "lower".
}

// The columns that are read.
table Column | is_required: Bool {
  machine    | true
  year       | true
  benchmark  | true
  score      | true
  better     | false
  aside      | false
}

// Any other column, and whether it has had any text so far.
type Ignored { place: Size, heading: Text, has_text: Bool = false }

type Header { places: Map<Column, Size>, ignored: List<Ignored> }

const required_columns: List<Column> = Column.all.filter(column => column.is_required)
const words_for_in_use: List<Text> = ["", "no", "false", "0"]

pub fn as_text(input: [u8]) -> Str {
  input.utf8() else {
    before = input.split('\n').list().find_where(line => line.utf8() is none)
      else panic("some line has the bad bytes")
    fail at_line(before + 1, "this isn't UTF-8 text")
  }
}

// Returns the rows, and the ignored columns that have any text.
pub fn read_rows(text: Str) -> (List<Row>, List<Text>) {
  var reader = CellReader(text, least_width: required_columns.size)
  var header = Header.read(reader), rows = List<Row>()
  while reader.next() {
    if reader.row().all(cell => cell.is_blank()) { continue }
    has_stray_lower = header.look_at_ignored(reader.row())
    rows.push(header.read_row(reader, has_stray_lower))
  }

  (rows, header.ignored.filter(column => column.has_text).map(column => column.label()))
}

// Whether a file that begins this way is one of scores. It's more forgiving than reading is, since
// scores with a fault in their first row are still worth keeping.
pub fn names_required_columns(first_row: [u8]) -> Bool {
  named = cells.salvage_first_row(first_row).filter_map(heading => column_headed(heading))
  required_columns.all(column => named.has(column))
}

// A `csv.named_reader` would refuse ignored columns that share a name, so the header is read here.
fn Header.read(reader: CellReader) -> Header {
  var header = Header { places: Map(), ignored: [] }
  for place, heading in reader.row() {
    match column_headed(heading) {
      some(column) if header.places.has(column) => fail csv_fault(reader.line(), :duplicate_column)
      some(column) => header.places[column] = place
      none => header.ignored.push(Ignored { place, heading })
    }
  }

  if required_columns.first_where(column => not header.places.has(column)) is some(missing) {
    fail BadInput { message: "the first row has to name a column \"{missing.name}\"" }
  }

  header
}

fn column_headed(heading: Str) -> Column? { Column.from_name(key_of(tidy(heading))) }

fn Ignored.label(self) -> Text {
  if looks_blank(@heading) { "column {@place + 1}" } else { tidy(@heading) }
}

// Notes which ignored columns have text in this row, and returns whether one has just "lower".
fn Header.look_at_ignored(edit self, row: [Text]) -> Bool {
  var has_lower = false
  for edit column in @ignored {
    cell = row[column.place]
    column.has_text = column.has_text or not looks_blank(cell)
    if says_lower(cell) { has_lower = true }
  }

  has_lower
}

// Tidying is slow, so most notes are ruled out first, by a letter or a digit that isn't in the
// word.
fn says_lower(cell: Str) -> Bool {
  not cell.is_empty() and cell.find_in(not_in_lower) is none and key_of(tidy(cell)) == "lower"
}

const not_in_lower =
  ascii_set_where(c => (c.is_letter() or c.is_digit()) and not "lower".has(c.lower_ascii()))

fn Header.read_row(self, reader: CellReader, has_stray_lower: Bool) -> Row {
  line = reader.line()
  year = parse_year(@required_cell(reader, :year))
    else fail at_line(line, "the year has to be a whole number from 1 to 9999")
  score = Score.parse(@required_cell(reader, :score))
    else fail at_line(line, "the score has to be a number above 0, such as 12, 0.25 or 1.5e6")
  better_word = key_of(@cell(reader, :better) else "")
  better = Better.from_name(better_word)
  if better is none and not better_word.is_empty() {
    fail at_line(line, "\"better\" has to be higher, lower or blank")
  }

  machine = Machine { name: @name_cell(reader, :machine), year }
  benchmark = @name_cell(reader, :benchmark)
  aside = @reason_set_aside(reader)
  Row { line, machine, benchmark, score, better, aside, has_stray_lower }
}

fn Header.reason_set_aside(self, reader: CellReader) -> Text? {
  reason = try @cell(reader, :aside)
  if words_for_in_use.has(key_of(reason)) { none } else { reason }
}

fn Header.name_cell(self, reader: CellReader, column: Column) -> Text {
  name = @required_cell(reader, column)
  if name.has('"') and key_of(name) == "\"" {
    fail at_line(reader.line(), "the {column.name} is just a ditto mark, so write its name")
  }

  name
}

fn Header.required_cell(self, reader: CellReader, column: Column) -> Text {
  cell = @cell(reader, column) else panic("the header was checked")
  if looks_blank(cell) { fail at_line(reader.line(), "the {column.name} is blank") }
  cell
}

fn Header.cell(self, reader: CellReader, column: Column) -> Text? {
  tidy(reader.row()[try @places.get(column)])
}

fn parse_year(text: Str) -> Year? { Year.of(try text.to_int()) }
