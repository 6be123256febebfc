// Puts one group of machines on one scale. The model is that a score is the machine's speed times
// the benchmark's conversion factor, times a random error. All quantities are natural logarithms.
import math
import ./collection { Collection, Entry }
import ./machine { Machine }
import ./network { Fit, Link, Probe }
import ./student
import ./wording

// A few scores can agree by luck, and a bare chain has nothing to disagree with. So the scatter
// starts from a guess of 25%, which counts for as much as four cross-checks.
const assumed_scatter = F64(1.25).ln()
const assumed_checks = 4

pub type Scale {
  pub readonly group: Collection,
  pub readonly reference: Size,
  pub readonly cross_checks: Size,  // How many more entries there are than the fit needs.
  pub readonly squares: F64,        // The sum of the entries' squared misfits and their spreads.
  fit: Fit,
}
  claim @reference < @group.machines.size <= @fit.levels.size

// The group has to be joined by shared tests.
pub fn Scale.new(take group: Collection, reference: Size) -> Scale {
  require reference < group.machines.size
  claim identical(result.group, old group) and result.reference == reference

  links = group.entries.map(entry => Link {
    upper: entry.machine,
    lower: group.machines.size + entry.benchmark,
    difference: entry.mean_log(),
  })

  fit = network.solve(group.machines.size, group.benchmarks.size, links)

  cross_checks = links.size - (fit.levels.size - 1)
  misfits = math.sum_of(links, link => (link.difference - fit.gap(link.upper, link.lower)).powi(2))
  squares = misfits + math.sum_of(group.entries, entry => entry.spread())
  Scale { group, reference, cross_checks, squares, fit }
}

// The fit doesn't depend on the reference, so there's no need to make it again.
pub fn Scale.set_reference(edit self, machine: Size) {
  require machine < @group.machines.size

  @reference = machine
}

// The standard deviation of one entry's error, in a fit with these squares and cross-checks.
pub fn scatter_of(squares: F64, cross_checks: Size) -> F64 {
  assumed_squares = F64(assumed_checks) * assumed_scatter.powi(2)
  ((squares + assumed_squares) / F64(cross_checks + assumed_checks)).sqrt()
}

pub fn Scale.scatter(self) -> F64 { scatter_of(@squares, @cross_checks) }

pub spec fn Scale.reference_machine(self) -> Machine { @group.machines[@reference] }

pub fn Scale.reference_name(self) -> Str { @group.machines[@reference].name }

// How many times as fast as the reference a machine is.
pub fn Scale.speed(self, machine: Size) -> F64 { @fit.gap(machine, @reference) }

// Half the length of a machine's whisker.
pub fn Scale.margin(self, machine: Size) -> F64 { @margin_of(@fit.resistance(machine, @reference)) }

pub fn Scale.describe(self, machine: Size) -> Text {
  if machine == @reference { return "1×" }
  "{wording.times(@speed(machine))}, 95% range {wording.range(@speed(machine), @margin(machine))}"
}

pub fn Scale.probe(self, machine: Size) -> Probe { @fit.probe(machine) }

// Half the 95% range of the ratio of two machines' speeds: the probe's and this one's.
pub fn Scale.margin_from(self, probe: Probe, machine: Size) -> F64 {
  @margin_of(@fit.resistance_from(probe, machine))
}

// Half the 95% range of a weighted sum of distinct machines' speeds, whose weights add up to 0.
pub fn Scale.margin_of_contrast(self, machines: [Size], weights: [F64]) -> F64 {
  @margin_of(@fit.variance_of_sum(machines, weights))
}

// The score that stands for a speed of 1 on a benchmark, in that benchmark's own units.
pub fn Scale.conversion(self, benchmark: Size) -> F64 {
  above_slowest = @fit.gap(@reference, @node_of(benchmark))
  found = @group.benchmarks[benchmark]
  match found.better {
    :higher => found.log_slowest + above_slowest
    :lower => found.log_slowest - above_slowest
  }
}

// The `log` that the fit predicts for a run of this benchmark on this machine.
pub fn Scale.predicted(self, machine: Size, benchmark: Size) -> F64 {
  @fit.gap(machine, @node_of(benchmark))
}

// What the fit makes an entry's `mean_log`.
pub fn Scale.fitted(self, entry: Entry) -> F64 { @predicted(entry.machine, entry.benchmark) }

// The share of that value, from 0 to 1, that comes from the entry itself.
pub fn Scale.leverage(self, entry: Entry) -> F64 {
  @fit.resistance(entry.machine, @node_of(entry.benchmark))
}

fn Scale.margin_of(self, resistance: F64) -> F64 {
  student.reach_95(@cross_checks + assumed_checks) * @scatter() * resistance.sqrt()
}

fn Scale.node_of(self, benchmark: Size) -> Size { @group.machines.size + benchmark }
