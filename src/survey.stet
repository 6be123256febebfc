// Everything that's worked out from a collection, for the chart or the report to show.
import ./collection { Collection }
import ./groups
import ./scale { Scale }

pub data Survey {
  main: Scale,
  unlinked: List<Scale>,  // The other groups, each measured against its own earliest machine.
}

pub data NoSuchMachine { name: Text }

// With no reference named, it's the machine that ran the most benchmarks in the largest group.
pub fn Survey.of(whole: Collection, reference_name: Text?) -> Survey {
  var all = groups.split(whole)
  (home, reference) = if reference_name is some(name) {
    locate(all, name) else fail NoSuchMachine { name }
  } else {
    largest = all.find_max_by(group => group.machines.size) else panic("there's a score")
    (largest, most_tested(all[largest]))
  }

  main = Scale(all.remove(home), reference)
  Survey { main, unlinked: all.map(group => Scale(group, 0)) }
}

// Returns the number of the machine's group, and its number in that group.
fn locate(all: [Collection], name: Str) -> (Size, Size)? {
  for number, group in all {
    if group.find_machine(name) is some(machine) { return (number, machine) }
  }

  none
}

fn most_tested(group: Collection) -> Size {
  var counts = List.filled(group.machines.size, 0)
  for entry in group.entries { counts[entry.machine] += 1 }
  counts.find_max_by(count => count) else panic("a group has a machine")
}
