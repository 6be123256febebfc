// What a collector's file says, once its rows have been checked against each other. The scores are
// exact, and still have their units.
import ./cells { BadInput, at_line }
import ./machine { Machine }
import ./names { key_of }
import ./rows { Better, Row, read_rows }
import ./score { Score }

// One row's score as a rate, so that higher is faster, and the reason if it's set aside.
pub data Reading { line: Size, machine: Size, rate: Score, aside: Text? }

// A benchmark and its rows, in order of line.
pub data Series { name: Text, better: Better, readings: List<Reading> }

// Machines are in order of year and then name, and benchmarks in order of name, so that the order
// of the rows doesn't matter.
pub type Sheet {
  pub readonly machines: List<Machine>,
  pub readonly series: List<Series>,
  pub readonly ignored_columns: List<Text>,  // Those that have any text, in the file's order.
}
  claim @machines.all_distinct(machine => machine)

pub fn Sheet.read(text: Str) -> Sheet {
  (rows, ignored_columns) = read_rows(text)
  if rows.is_empty() { fail BadInput { message: "there are no scores" } }

  machines = list_machines(rows)
  var machine_numbers = Map<Text, Size>()
  for number, machine in machines { machine_numbers[key_of(machine.name)] = number }

  by_benchmark = rows.group_by(row => key_of(row.benchmark))
  series = by_benchmark.keys().sorted().map(key => {
    read_series(by_benchmark.get(key) else panic("that's one of its keys"), machine_numbers)
  })

  if by_benchmark.filter_map((_, its_rows) => line_of_lost_lower(its_rows)).min() is some(line) {
    fail at_line(line, "\"lower\" is in an ignored column, but belongs under \"better\"")
  }

  if series.all(one => one.readings.all(reading => reading.aside is not none)) {
    fail BadInput { message: "all the scores are set aside" }
  }

  Sheet { machines, series, ignored_columns }
}

pub fn Sheet.has_any_aside(self) -> Bool {
  @series.any(series => series.readings.any(reading => reading.aside is not none))
}

pub fn Sheet.set_aside(edit self, lines: Set<Size>, reason: Str) {
  // No row is lost, and none that was set aside comes back.
  claim @series.size == (old @series).size and every number, series in @series {
    keeps_rows((old @series)[number].readings, series.readings)
  }

  for edit series in @series {
    for edit reading in series.readings {
      if lines.has(reading.line) { reading.aside = reason }
    }
  }
}

pub fn Sheet.use_every_row(edit self) {
  for edit series in @series {
    for edit reading in series.readings { reading.aside = none }
  }
}

// The rate that a collection's logarithms for this benchmark are measured from.
pub fn Series.slowest_in_use(self) -> Score? {
  rates = @in_use().map(reading => reading.rate)
  if rates.is_empty() { none } else { rates[score.find_lowest(rates)] }
}

pub fn Series.in_use(self) -> List<Reading> { @readings.filter(reading => reading.aside is none) }

fn list_machines(rows: [Row]) -> List<Machine> {
  claim if succeeds { result.all_distinct(machine => machine) }

  var machines = List<Machine>()
  by_name = rows.group_by(row => key_of(row.machine.name))
  for _, its_rows in by_name {
    invariant machines.all_distinct(machine => machine)

    // Each name comes up once, so the next machine is a new one.
    invariant every machine in machines { not _rest.has(key_of(machine.name)) }

    first = its_rows[0]
    if its_rows.first_where(row => row.machine.year != first.machine.year) is some(other) {
      fail at_line(
        other.line,
        "{first.machine.name} is from {other.machine.year} here, "
          + "but from {first.machine.year} on line {first.line}",
      )
    }

    machines.push(first.machine)
  }

  machines.sorted_by(machine => machine.order())
}

// The rows have to share a benchmark.
fn read_series(rows: [Row], machine_numbers: Map<Text, Size>) -> Series {
  better = stated_direction(rows) else :higher
  readings = rows.map(row => Reading {
    line: row.line,
    machine: machine_numbers.get(key_of(row.machine.name)) else panic("every machine was listed"),
    rate: if better is :lower { row.score.reciprocal() } else { row.score },
    aside: row.aside,
  })

  Series { name: rows[0].benchmark, better, readings }
}

fn stated_direction(rows: [Row]) -> Better? {
  first = try rows.first_where(row => row.better is not none)
  if rows.first_where(row => row.better is not none and row.better != first.better) is some(other) {
    fail at_line(other.line, "\"better\" for {first.benchmark} contradicts line {first.line}")
  }

  first.better
}

// The first line that calls a benchmark's scores times, if they'd be read as rates in spite of it.
fn line_of_lost_lower(rows: [Row]) -> Size? {
  if rows.any(row => row.better is not none) { return none }
  rows.first_where(row => row.has_stray_lower)?.line
}

pub spec fn keeps_rows(before: [Reading], after: [Reading]) -> Bool {
  before.size == after.size and every at, reading in before {
    after[at].line == reading.line and (reading.aside is none or after[at].aside is not none)
  }
}
