// Everything that's worked out from a collection, for the chart or the report to show.
import ./collection { Collection }
import ./disagreement { Disagreement }
import ./groups
import ./growth { Growth }
import ./scale { Scale }
import ./staircase { Point }

pub data Survey {
  main: Scale,
  unlinked: List<Scale>,      // The other groups, each measured against its own earliest machine.
  steps: List<Size>,          // The record holders, in order of year.
  standings: List<Standing>,  // One for each machine on the main scale.
  growth: Growth?,
  disagreements: List<Disagreement>,
}

// A record is in doubt if the lead over the step before it is within that lead's own 95% range.
pub type Standing = record | doubtful_record | also_ran

pub data NoSuchMachine { name: Text }

// With no reference named, it's the machine that ran the most benchmarks in the largest group.
pub fn Survey.of(whole: Collection, reference_name: Text?) -> Survey {
  var all = groups.split(whole)
  (home, reference) = if reference_name is some(name) {
    locate(all, name) else fail NoSuchMachine { name }
  } else {
    largest = all.find_max_by(group => group.machines.size) else panic("there's a score")
    (largest, most_tested(all[largest]))
  }

  main = Scale(all.remove(home), reference)
  steps = staircase.climb(points_of(main))
  Survey {
    standings: standings_of(main, steps),
    growth: Growth.of(main, steps),
    disagreements: disagreement.worst(main),
    main,
    unlinked: all.map(group => Scale(group, 0)),
    steps,
  }
}

pub fn Survey.is_disputed(self, machine: Size) -> Bool {
  @disagreements.any(found => found.machine == machine)
}

// Says why there are no disagreements, since that can be good news or bad.
pub fn Survey.why_none_disagree(self) -> Str {
  if @main.cross_checks == 0 {
    "None, but no test checks another: no two chains of shared tests join the same machines."
  } else {
    "None: every score that can be checked is within 1% of what the others predict."
  }
}

fn points_of(scale: Scale) -> List<Point> {
  machines = scale.group.machines
  List.filled_by(machines.size, number => Point.of(machines[number].year, scale.speed(number)))
}

fn standings_of(scale: Scale, steps: [Size]) -> List<Standing> {
  var standings = List.filled(scale.group.machines.size, Standing.also_ran)
  for at, holder in steps {
    is_close = steps.get(at - 1) is some(rival)
      and scale.speed(holder) - scale.speed(rival) <= scale.margin_between(holder, rival)
    standings[holder] = if is_close { :doubtful_record } else { :record }
  }

  standings
}

// Returns the number of the machine's group, and its number in that group.
fn locate(all: [Collection], name: Str) -> (Size, Size)? {
  for number, group in all {
    if group.find_machine(name) is some(machine) { return (number, machine) }
  }

  none
}

fn most_tested(group: Collection) -> Size {
  var counts = List.filled(group.machines.size, 0)
  for entry in group.entries { counts[entry.machine] += 1 }
  counts.find_max_by(count => count) else panic("a group has a machine")
}
