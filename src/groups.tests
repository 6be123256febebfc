import ./samples { Sample, Samples, collect }

// Follows shared tests outward from one machine, and returns the names that it reaches.
fn chained_to(start: Int, all: [Sample]) -> List<Text> {
  var reached = Set.of([start])
  for _ in 0..7 {
    for a in all {
      for b in all {
        if a.benchmark == b.benchmark and reached.has(a.machine) { _ = reached.add(b.machine) }
      }
    }
  }

  reached.keys().sorted().map(machine => "M{machine}")
}

test "each score is in one group, with just the machines that are chained to its own" (
  all: Samples,
) {
  found = split(collect(all))
  expect found.sum(group => group.entries.sum(entry => entry.runs.size)) == all.size
  for group in found {
    for entry in group.entries {
      for run in entry.runs {
        sample = all[run.line - 2]
        expect group.machines[entry.machine].name == "M{sample.machine}"
        expect group.benchmarks[entry.benchmark].name == "B{sample.benchmark}"
        expect group.machines.map(machine => machine.name) == chained_to(sample.machine, all)
      }
    }
  }
}
