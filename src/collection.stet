// The scores in use, with their units taken out, as the fit needs them.
import math
import ./machine { Machine }
import ./names { key_of, tidy }
import ./rows { Better }
import ./score { Score }
import ./sheet { Reading, Series, Sheet }

pub data Benchmark {
  name: Text,
  better: Better,
  log_slowest: F64,  // The logarithm of its slowest score. Only this field has units.
}

// One row's score, as the logarithm of how much faster it is than its benchmark's slowest.
pub data Run { line: Size, log: F64 }

// All the runs of one benchmark on one machine, slowest first, and equal ones in order of line.
pub data Entry { machine: Size, benchmark: Size, runs: List<Run> } where runs.size > 0

// Machines and benchmarks are in the sheet's order.
pub data Collection { machines: List<Machine>, benchmarks: List<Benchmark>, entries: List<Entry> }

pub fn Entry.mean_log(self) -> F64 { math.sum_of(@runs, run => run.log) / F64(@runs.size) }

// The mean of the runs' squared distances from their own mean.
pub fn Entry.spread(self) -> F64 {
  mean = @mean_log()
  math.sum_of(@runs, run => (run.log - mean).powi(2)) / F64(@runs.size)
}

// It has all of the sheet's machines, but just the scores in use, and the benchmarks that have any.
pub fn Collection.of(sheet: Sheet) -> Collection {
  claim result.has_distinct_machines()

  // No row in use is lost, and none that's set aside gets in.
  claim every series in sheet.series, reading in series.readings {
    reading.aside is not none or has_run(result.entries, reading.machine, reading.line)
  }

  claim every entry in result.entries, run in entry.runs {
    any series in sheet.series { is_in_use(series.readings, entry.machine, run.line) }
  }

  var benchmarks = List<Benchmark>(), entries = List<Entry>()
  for series in sheet.series {
    in_use = series.in_use()
    if in_use.is_empty() { continue }

    (benchmark, logs) = measure(series, in_use.map(reading => reading.rate))
    entries.append(entries_of(in_use, logs, benchmarks.size))
    benchmarks.push(benchmark)
  }

  entries.sort_by(entry => (entry.machine, entry.benchmark))
  Collection { machines: sheet.machines, benchmarks, entries }
}

// Returns a series' benchmark, and each rate's log ratio to the slowest of them.
fn measure(series: Series, rates: [Score]) -> (Benchmark, List<F64>) {
  log_rate = rates[score.find_lowest(rates)].log()
  log_slowest = if series.better is :lower { -log_rate } else { log_rate }
  (Benchmark { name: series.name, better: series.better, log_slowest }, score.log_ratios(rates))
}

fn entries_of(readings: [Reading], logs: [F64], benchmark: Size) -> List<Entry> {
  claim every reading in readings { has_run(result, reading.machine, reading.line) }
  claim every entry in result, run in entry.runs {
    any reading in readings {
      reading.machine == entry.machine and reading.line == run.line
    }
  }

  var runs = Map<Size, List<Run>>()
  for at, reading in readings {
    invariant every done in readings[..at] {
      runs.get(done.machine) is some(its_runs) and any run in its_runs { run.line == done.line }
    }

    invariant every machine, its_runs in runs, run in its_runs {
      any done in readings { done.machine == machine and done.line == run.line }
    }

    runs.get_or_insert(reading.machine, []).push(Run { line: reading.line, log: logs[at] })
  }

  runs.map((machine, its_runs) => Entry {
    machine,
    benchmark,
    runs: its_runs.sorted_by(run => run.log),
  })
}

pub fn Collection.has_scores(self) -> Bool { not @entries.is_empty() }

pub fn Collection.find_machine(self, name: Str) -> Size? {
  claim if result is some(number) {
    number < @machines.size and @machines[number].is_called(name)
  }

  claim if result is none {
    every machine in @machines { not machine.is_called(name) }
  }

  key = key_of(tidy(name))
  @machines.find_where(machine => key_of(machine.name) == key)
}

// Groups renumber their machines, so the claims about them tell machines apart by value.
pub spec fn Collection.has_distinct_machines(self) -> Bool {
  @machines.all_distinct(machine => machine)
}

pub spec fn has_run(entries: [Entry], machine: Size, line: Size) -> Bool {
  any entry in entries, run in entry.runs { entry.machine == machine and run.line == line }
}

spec fn is_in_use(readings: [Reading], machine: Size, line: Size) -> Bool {
  any reading in readings {
    reading.machine == machine and reading.line == line and reading.aside is none
  }
}
