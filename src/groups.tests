import ./samples { MachineNumber, Samples, chained_to, collect }

test "each score is in one group, with just the machines that are chained to its own" (
  all: Samples,
) {
  found = split(collect(all))
  expect found.sum(group => group.entries.sum(entry => entry.runs.size)) == all.size
  for group in found {
    for entry in group.entries {
      for run in entry.runs {
        sample = all[run.line - 2]
        expect group.machines[entry.machine].name == "M{sample.machine}"
        expect group.benchmarks[entry.benchmark].name == "B{sample.benchmark}"
        expect group.machines.map(machine => machine.name) == chained_to(sample.machine, all)
      }
    }
  }
}

test "a machine with no score is a group by itself, in its place among the others" (
  all: Samples,
  unscored: [MachineNumber; 2],
) {
  kept = all.filter(one => not unscored.has(one.machine))
  expected = all.map(one => chained_to(one.machine, kept))
  found = split(samples.without_scores(all, unscored))
  expect found.map(group => group.machines.map(machine => machine.name))
    == Set.of(expected).keys().sorted()
  expect found.all(group => group.has_scores() != group.benchmarks.is_empty())
}
