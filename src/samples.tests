// What the tests share: small generated collections, and the ways to write and read them. With so
// few machines and benchmarks, the samples often overlap and tie.
import random
import ./collection { Collection }
import ./machine { Year }
import ./sheet { Sheet }
import ./survey { Survey }

pub type MachineNumber = Int where 0 <= it < 7
pub type BenchmarkNumber = Int where 0 <= it < 4
pub type Points = Int where 1 <= it <= 40
pub data Sample { machine: MachineNumber, benchmark: BenchmarkNumber, points: Points }
pub type Samples = List<Sample> where it.size > 0

pub type Reason = rumor | advert
pub data Marked { sample: Sample, aside: Reason? }
pub type Marks = List<Marked> where it.any(one => one.aside is none)

pub type FirstYear = Int where 1969 <= it <= 1974  // From before every sample to after them all.

pub const header = "machine,year,benchmark,score\n"
pub const better_header = "machine,year,benchmark,score,better\n"
pub const aside_header = "machine,year,benchmark,score,aside\n"

// Every column, and one sound row. The next row is on line 3.
pub const every_column = "machine,year,benchmark,score,better,aside,note\nA,1970,Mix,1,higher,,\n"

pub fn Sample.year(self) -> Int { year_of(@machine) }

fn year_of(machine: Int) -> Int { 1970 + machine / 2 }

// `cells` are the score and any that follow it.
pub fn row_of(machine: Int, benchmark: Int, cells: Str) -> Text {
  "M{machine},{year_of(machine)},B{benchmark},{cells}\n"
}

pub fn Sample.row(self) -> Text { @row_with("{@points}") }

pub fn Sample.row_with(self, cells: Str) -> Text { row_of(@machine, @benchmark, cells) }

pub fn Marked.row(self) -> Text { @row_with("{@sample.points}") }

pub fn Marked.row_with(self, score: Str) -> Text {
  @sample.row_with("{score},{@aside?.name else ""}")
}

pub fn rows_of(all: [Sample]) -> Text { all.map(one => one.row()).join("") }

pub fn csv_of(all: [Sample]) -> Text { header + rows_of(all) }

pub fn marked_csv(all: [Marked]) -> Text { aside_header + all.map(one => one.row()).join("") }

pub fn shuffled<T: Copy>(items: [T], seed: Int) -> List<T> {
  var mixed = copy items, rng = random.new(seed)
  rng.shuffle(edit mixed)
  mixed
}

pub fn read_csv(text: Str) -> Collection { Collection.of(Sheet.read(text)) }

pub fn collect(all: [Sample]) -> Collection { read_csv(csv_of(all)) }

// The parameters are the command's options, and have its defaults.
pub fn survey_of(
  text: Str,
  reference: Text? = none,
  sifts: Bool = false,
  from: Year? = none,
) -> Survey {
  var survey = Survey.of_sheet(Sheet.read(text), reference, sifts)
  if from is some(year) { survey.show_from(year) }
  survey
}

// The message that a file is refused with, or "none".
pub fn problem(text: Str) -> Text {
  _ = read_csv(text) catch e { return e.message }
  "none"
}

// Follows shared tests outward from one machine, and returns the names that it reaches.
pub fn chained_to(start: Int, all: [Sample]) -> List<Text> {
  var reached = Set.of([start])
  for _ in 0..7 {
    for a in all {
      for b in all {
        if a.benchmark == b.benchmark and reached.has(a.machine) { _ = reached.add(b.machine) }
      }
    }
  }

  reached.keys().sorted().map(machine => "M{machine}")
}

pub type Years = Int where 0 <= it < 4
pub type Links = Int where 0 <= it < 9
pub type Level = Int where 0 <= it <= 4
pub data Entrant { years: Years, links: Links, level: Level }

// Machines that ran one test each, anywhere along a chain. All the scores agree, so the ranges are
// narrow enough for solid records. Speeds are powers of 1.5, so leads often tie, and a year's gain
// is more than the range across one test, but less than that across three.
pub fn along_a_chain(entrants: [Entrant]) -> Collection {
  var text = copy header
  for at in 0..8 {
    text.add("Link{at},1969,T{at},0.001\nLink{at},1969,T{at + 1},0.001\n")
  }

  for at, one in entrants {
    text.add("M{at},{1970 + one.years},T{one.links},{F64(1.5).powi(3 * one.years + one.level)}\n")
  }

  read_csv(text)
}
