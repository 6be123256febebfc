// The scores that are set aside, and what the scores in use make of them.
import ./collection { Collection }
import ./disagreement
import ./groups
import ./machine { Machine }
import ./records
import ./reference
import ./scale { Scale }
import ./score
import ./sheet { Reading, Sheet }
import ./sifting { Stop }
import ./wording

// A row that's set aside.
pub data Unused {
  line: Size,
  machine: Machine,
  benchmark: Text,
  machine_number: Size,  // These two are the sheet's, so they go by year and name.
  benchmark_number: Size,
  reason: Text,
  miss: F64?,  // The logarithm of how much faster it is than predicted, if it can be checked.
}

pub data SetAside {
  scores: List<Unused>,    // In order of line.
  machines: Set<Machine>,  // Those that have any of these scores.
  stop: Stop?,

  // The machines that hold a record either now or with every row in use, but not both.
  dependent_records: List<Machine>,
}

// Compares each row that's set aside with `scale`, which has to be made from this sheet.
pub fn list(sheet: Sheet, scale: Scale) -> List<Unused> {
  // Every row that's set aside is listed with its reason, and no other is.
  claim every series in sheet.series { lists_all(result, series.readings) }
  claim are_from(result, sheet)

  machines = numbered(scale.group.machines.map(machine => machine.name))
  benchmarks = numbered(scale.group.benchmarks.map(benchmark => benchmark.name))
  var scores = List<Unused>()
  for number, series in sheet.series {
    slowest = series.slowest_in_use()
    for at, reading in series.readings {
      invariant every done in sheet.series[..number] { lists_all(scores, done.readings) }
      invariant lists_all(scores, series.readings[..at]) and are_from(scores, sheet)

      reason = reading.aside else continue
      machine = sheet.machines[reading.machine]
      miss = match (machines.get(machine.name), benchmarks.get(series.name), slowest) {
        (some(its_machine), some(its_benchmark), some(base)) =>
          some(score.log_ratio(reading.rate, base) - scale.predicted(its_machine, its_benchmark))
        else => none
      }

      scores.push(Unused {
        line: reading.line,
        machine,
        benchmark: series.name,
        machine_number: reading.machine,
        benchmark_number: number,
        reason,
        miss,
      })
    }
  }

  scores.sorted_by(unused => unused.line)
}

pub spec fn lists_all(scores: [Unused], readings: [Reading]) -> Bool {
  every reading in readings {
    reading.aside is none or any unused in scores { unused.is_from(reading) }
  }
}

spec fn are_from(scores: [Unused], sheet: Sheet) -> Bool {
  every unused in scores {
    any series in sheet.series, reading in series.readings { unused.is_from(reading) }
  }
}

spec fn Unused.is_from(self, reading: Reading) -> Bool {
  @line == reading.line and reading.aside == @reason
}

// What the chart sorts by. Lines play no part, since the order of the rows mustn't change it.
pub fn Unused.order(self) -> (Size, Size, F64, Str) {
  (@machine_number, @benchmark_number, @miss else 0.0, @reason)
}

pub fn Unused.verdict(self) -> Text {
  miss = @miss else return "can't be checked"
  if not disagreement.is_notable(miss) { return "is within 1% of what the scores in use predict" }
  "is {wording.faster_or_slower(miss)} than the scores in use predict"
}

// Returns the machines that hold a record on this scale or with every row in use, but not both, in
// order of year and then name.
pub fn find_dependent_records(take sheet: Sheet, scale: Scale) -> List<Machine> {
  sheet.use_every_row()
  var all = groups.split(Collection.of(sheet))
  place = reference.locate(all, scale.reference_name()) else panic("it's one of the machines")
  now = holders_on(scale)
  otherwise = holders_on(Scale(all.remove(place.group), place.machine))
  sheet.machines.filter(machine => now.has(machine) != otherwise.has(machine))
}

fn holders_on(scale: Scale) -> Set<Machine> {
  Set.of(records.find_holders(scale).map(holder => scale.group.machines[holder]))
}

fn numbered(names: [Text]) -> Map<Text, Size> {
  var numbers = Map<Text, Size>()
  for number, name in names { numbers[name] = number }
  numbers
}
