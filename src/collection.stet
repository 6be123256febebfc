// Reads a collector's CSV file into a sheet of exact scores, and turns that into a collection of
// scores that have no units.
import csv
import math
import ./machine { Machine }
import ./names { key_of, tidy }
import ./rows { BadInput, Better, Row, at_line, read_rows }
import ./score { Score }

pub data Benchmark {
  name: Text,
  better: Better,
  log_slowest: F64,  // The logarithm of its slowest score. Only this field has units.
}

// One row's score, as the logarithm of how much faster it is than its benchmark's slowest.
pub data Run { line: Size, log: F64 }

// All the runs of one benchmark on one machine, slowest first, and equal ones in order of line.
pub data Entry { machine: Size, benchmark: Size, runs: List<Run> } where runs.size > 0

// Machines are in order of year and then name, and benchmarks in order of name, so that the order
// of the rows doesn't matter.
pub data Collection { machines: List<Machine>, benchmarks: List<Benchmark>, entries: List<Entry> }

// One row's score as a rate, so that higher is faster, and the reason if it's set aside.
pub data Reading { line: Size, machine: Size, rate: Score, aside: Text? }

// A benchmark and its rows, in order of line.
pub data Series { name: Text, better: Better, readings: List<Reading> }

// What the file says, once it's been checked. It's in the same order as a collection.
pub type Sheet {
  pub readonly machines: List<Machine>,
  pub readonly series: List<Series>,
  pub readonly ignored_columns: List<Text>,  // Those that have any text, in the file's order.
}
  claim @machines.all_distinct(machine => machine)

pub fn Entry.mean_log(self) -> F64 { math.sum_of(@runs, run => run.log) / F64(@runs.size) }

// The mean of the runs' squared distances from their own mean.
pub fn Entry.spread(self) -> F64 {
  mean = @mean_log()
  math.sum_of(@runs, run => (run.log - mean).powi(2)) / F64(@runs.size)
}

pub fn Sheet.read(text: Str) -> Sheet {
  (rows, ignored_columns) = read_rows(text) catch csv.ParseError(e) {
    fail at_line(e.line, "{e.kind.message()}")
  }

  if rows.is_empty() { fail BadInput { message: "there are no scores" } }

  machines = list_machines(rows)
  var machine_numbers = Map<Text, Size>()
  for number, machine in machines { machine_numbers[key_of(machine.name)] = number }

  by_benchmark = rows.group_by(row => key_of(row.benchmark))
  series = by_benchmark.keys().sorted().map(key => {
    read_series(by_benchmark.get(key) else panic("that's one of its keys"), machine_numbers)
  })

  if by_benchmark.filter_map((_, its_rows) => line_of_lost_lower(its_rows)).min() is some(line) {
    fail at_line(line, "\"lower\" is in an ignored column, but belongs under \"better\"")
  }

  if series.all(one => one.readings.all(reading => reading.aside is not none)) {
    fail BadInput { message: "all the scores are set aside" }
  }

  Sheet { machines, series, ignored_columns }
}

pub fn Sheet.has_any_aside(self) -> Bool {
  @series.any(series => series.readings.any(reading => reading.aside is not none))
}

pub fn Sheet.set_aside(edit self, lines: Set<Size>, reason: Str) {
  // No row is lost, and none that was set aside comes back.
  claim @series.size == (old @series).size and every number, series in @series {
    keeps_rows((old @series)[number].readings, series.readings)
  }

  for edit series in @series {
    for edit reading in series.readings {
      if lines.has(reading.line) { reading.aside = reason }
    }
  }
}

pub fn Sheet.use_every_row(edit self) {
  for edit series in @series {
    for edit reading in series.readings { reading.aside = none }
  }
}

// The rate that a collection's logarithms for this benchmark are measured from.
pub fn Series.slowest_in_use(self) -> Score? {
  rates = @in_use().map(reading => reading.rate)
  if rates.is_empty() { none } else { rates[score.find_lowest(rates)] }
}

fn Series.in_use(self) -> List<Reading> { @readings.filter(reading => reading.aside is none) }

// It has all of the sheet's machines, but just the scores in use, and the benchmarks that have any.
pub fn Collection.of(sheet: Sheet) -> Collection {
  claim result.has_distinct_machines()

  // No row in use is lost, and none that's set aside gets in.
  claim every series in sheet.series, reading in series.readings {
    reading.aside is not none or has_run(result.entries, reading.machine, reading.line)
  }

  claim every entry in result.entries, run in entry.runs {
    any series in sheet.series { is_in_use(series.readings, entry.machine, run.line) }
  }

  var benchmarks = List<Benchmark>(), entries = List<Entry>()
  for series in sheet.series {
    in_use = series.in_use()
    if in_use.is_empty() { continue }

    (benchmark, logs) = measure(series, in_use.map(reading => reading.rate))
    entries.append(entries_of(in_use, logs, benchmarks.size))
    benchmarks.push(benchmark)
  }

  entries.sort_by(entry => (entry.machine, entry.benchmark))
  Collection { machines: sheet.machines, benchmarks, entries }
}

fn entries_of(readings: [Reading], logs: [F64], benchmark: Size) -> List<Entry> {
  claim every reading in readings { has_run(result, reading.machine, reading.line) }
  claim every entry in result, run in entry.runs {
    any reading in readings {
      reading.machine == entry.machine and reading.line == run.line
    }
  }

  var runs = Map<Size, List<Run>>()
  for at, reading in readings {
    invariant every done in readings[..at] {
      runs.get(done.machine) is some(its_runs) and any run in its_runs { run.line == done.line }
    }

    invariant every machine, its_runs in runs, run in its_runs {
      any done in readings { done.machine == machine and done.line == run.line }
    }

    runs.get_or_insert(reading.machine, []).push(Run { line: reading.line, log: logs[at] })
  }

  runs.map((machine, its_runs) => Entry {
    machine,
    benchmark,
    runs: its_runs.sorted_by(run => run.log),
  })
}

pub spec fn keeps_rows(before: [Reading], after: [Reading]) -> Bool {
  before.size == after.size and every at, reading in before {
    after[at].line == reading.line and (reading.aside is none or after[at].aside is not none)
  }
}

pub spec fn has_run(entries: [Entry], machine: Size, line: Size) -> Bool {
  any entry in entries, run in entry.runs { entry.machine == machine and run.line == line }
}

spec fn is_in_use(readings: [Reading], machine: Size, line: Size) -> Bool {
  any reading in readings {
    reading.machine == machine and reading.line == line and reading.aside is none
  }
}

// Groups renumber their machines, so the claims about them tell machines apart by value.
pub spec fn Collection.has_distinct_machines(self) -> Bool {
  @machines.all_distinct(machine => machine)
}

pub fn Collection.has_scores(self) -> Bool { not @entries.is_empty() }

pub fn Collection.find_machine(self, name: Str) -> Size? {
  claim if result is some(number) {
    number < @machines.size and @machines[number].is_called(name)
  }

  claim if result is none {
    every machine in @machines { not machine.is_called(name) }
  }

  key = key_of(tidy(name))
  @machines.find_where(machine => key_of(machine.name) == key)
}

fn list_machines(rows: [Row]) -> List<Machine> {
  claim if succeeds { result.all_distinct(machine => machine) }

  var machines = List<Machine>()
  by_name = rows.group_by(row => key_of(row.machine.name))
  for _, its_rows in by_name {
    invariant machines.all_distinct(machine => machine)

    // Each name comes up once, so the next machine is a new one.
    invariant every machine in machines { not _rest.has(key_of(machine.name)) }

    first = its_rows[0]
    if its_rows.first_where(row => row.machine.year != first.machine.year) is some(other) {
      fail at_line(
        other.line,
        "{first.machine.name} is from {other.machine.year} here, "
          + "but from {first.machine.year} on line {first.line}",
      )
    }

    machines.push(first.machine)
  }

  machines.sorted_by(machine => machine.order())
}

// The rows have to share a benchmark.
fn read_series(rows: [Row], machine_numbers: Map<Text, Size>) -> Series {
  better = stated_direction(rows) else :higher
  readings = rows.map(row => Reading {
    line: row.line,
    machine: machine_numbers.get(key_of(row.machine.name)) else panic("every machine was listed"),
    rate: if better is :lower { row.score.reciprocal() } else { row.score },
    aside: row.aside,
  })

  Series { name: rows[0].benchmark, better, readings }
}

// Returns a series' benchmark, and each rate's log ratio to the slowest of them.
fn measure(series: Series, rates: [Score]) -> (Benchmark, List<F64>) {
  log_rate = rates[score.find_lowest(rates)].log()
  log_slowest = if series.better is :lower { -log_rate } else { log_rate }
  (Benchmark { name: series.name, better: series.better, log_slowest }, score.log_ratios(rates))
}

fn stated_direction(rows: [Row]) -> Better? {
  first = try rows.first_where(row => row.better is not none)
  if rows.first_where(row => row.better is not none and row.better != first.better) is some(other) {
    fail at_line(other.line, "\"better\" for {first.benchmark} contradicts line {first.line}")
  }

  first.better
}

// The first line that calls a benchmark's scores times, if they'd be read as rates in spite of it.
fn line_of_lost_lower(rows: [Row]) -> Size? {
  if rows.any(row => row.better is not none) { return none }
  rows.first_where(row => row.has_stray_lower)?.line
}
