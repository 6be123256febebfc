// Small generated collections. With so few machines and benchmarks, they often overlap and tie.
import ./collection { Collection }

pub type MachineNumber = Int where 0 <= it < 7
pub type BenchmarkNumber = Int where 0 <= it < 4
pub type Points = Int where 1 <= it <= 40
pub data Sample { machine: MachineNumber, benchmark: BenchmarkNumber, points: Points }
pub type Samples = List<Sample> where it.size > 0

pub const header = "machine,year,benchmark,score\n"

pub fn Sample.year(self) -> Int { 1970 + @machine / 2 }

pub fn Sample.row(self) -> Text { "M{@machine},{@year()},B{@benchmark},{@points}\n" }

pub fn collect(samples: [Sample]) -> Collection {
  Collection.read(header + samples.map(sample => sample.row()).join(""))
}

// Follows shared tests outward from one machine, and returns the names that it reaches.
pub fn chained_to(start: Int, all: [Sample]) -> List<Text> {
  var reached = Set.of([start])
  for _ in 0..7 {
    for a in all {
      for b in all {
        if a.benchmark == b.benchmark and reached.has(a.machine) { _ = reached.add(b.machine) }
      }
    }
  }

  reached.keys().sorted().map(machine => "M{machine}")
}
