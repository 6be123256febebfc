// Splits CSV text into rows of cells, whatever they mean.
import csv

pub data BadInput { message: Text }

// Every row that it gives has as many cells as the first, and none that a quote may have joined.
pub type CellReader { reader: csv.Reader, lines: List<Str>, width: Size }

// Finds where a row ends without reading its cells, so it works on a faulty row too.
pub type QuoteCount { so_far: Int }

type Outcome = row | end | fault(csv.ParseError)

// Starts on the first row, which is empty if there isn't one. A sound one has `least_width` cells
// or more.
pub fn CellReader.new(text: Str, least_width: Size) -> CellReader {
  var reader = csv.reader(text, ',')
  outcome = advance(edit reader)
  width = reader.row.size
  reader.max_cells = width  // A row that's too long is refused before it's all been read.
  cells = CellReader { reader, lines: text.lines(), width }
  cells.check(outcome, max(width, least_width))
  cells
}

// Returns false if there are no more rows.
pub fn CellReader.next(edit self) -> Bool {
  outcome = advance(edit @reader)
  if outcome is :end { return false }

  @check(outcome, @width)
  if @reader.row.size != @width { fail csv_fault(@reader.line, :wrong_cell_count) }
  true
}

pub fn CellReader.row(self) -> [Text] { @reader.row }

// The line on which the row starts.
pub fn CellReader.line(self) -> Size { @reader.line }

pub fn QuoteCount.new() -> QuoteCount { QuoteCount { so_far: 0 } }

// Give it each of a row's lines in turn. The row ends with the first that leaves no quote open.
pub fn QuoteCount.ends_row(edit self, line: [u8]) -> Bool {
  @so_far += line.count(byte => byte == '"')
  @so_far % 2 == 0
}

// Reads what it can of a first row that may be faulty.
pub fn salvage_first_row(bytes: [u8]) -> List<Text> {
  leniency = csv.Leniency { quotes: :allow_bare, allow_lone_cr: true }
  text = csv.repair(bytes.utf8_lossy(), ',', leniency)
  var reader = csv.reader(text, ',')
  _ = advance(edit reader)
  reader.row
}

pub fn at_line(line: Int, problem: Str) -> BadInput {
  BadInput { message: "line {line}: {problem}" }
}

pub fn csv_fault(line: Int, kind: csv.ErrorKind) -> BadInput { at_line(line, "{kind.message()}") }

// After a fault, both `check` and `salvage_first_row` rely on `reader.row` to hold the cells that
// came before it, and `check` on `reader.line` to be that row's. The library doesn't promise that,
// but the tests of ditto marks and of --out would fail without it.
fn advance(edit reader: csv.Reader) -> Outcome {
  has_row = reader.next() catch e { return :fault(e) }
  if has_row { :row } else { :end }
}

// Joining rows can cause other faults, on later lines, so it's reported in their place.
fn CellReader.check(self, outcome: Outcome, whole_width: Size) {
  if @may_be_joined(whole_width) {
    fail at_line(@reader.line, "a quote may be joining rows, as a ditto mark does")
  }

  :fault(e) = outcome else return
  fail csv_fault(e.line, if e.kind is :too_many_cells { :wrong_cell_count } else { e.kind })
}

// Two ditto marks are valid CSV, for one cell with all that lies between them. What gives them away
// is that two of the row's lines each have the commas of a whole row.
fn CellReader.may_be_joined(self, whole_width: Size) -> Bool {
  @reader.row.any(cell => cell.has('\n'))
    and @lines_of_row().count(line => line.count(",") >= whole_width - 1) >= 2
}

fn CellReader.lines_of_row(self) -> [Str] {
  rest = @lines[@reader.line - 1..]
  var quotes = QuoteCount()
  for at, line in rest {
    if quotes.ends_row(line) { return rest[..at + 1] }
  }

  rest
}
