import ./samples { Samples, chained_to, collect }

test "each score is in one group, with just the machines that are chained to its own" (
  all: Samples,
) {
  found = split(collect(all))
  expect found.sum(group => group.entries.sum(entry => entry.runs.size)) == all.size
  for group in found {
    for entry in group.entries {
      for run in entry.runs {
        sample = all[run.line - 2]
        expect group.machines[entry.machine].name == "M{sample.machine}"
        expect group.benchmarks[entry.benchmark].name == "B{sample.benchmark}"
        expect group.machines.map(machine => machine.name) == chained_to(sample.machine, all)
      }
    }
  }
}
