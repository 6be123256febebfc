import ./samples { MachineNumber, Samples, chained_to, collect, csv_of }
import ./sheet { Sheet }

test "each score is in one group, with just the machines that are chained to its own" (
  all: Samples,
) {
  found = split(collect(all))
  expect found.sum(group => group.entries.sum(entry => entry.runs.size)) == all.size
  for group in found {
    for entry in group.entries {
      for run in entry.runs {
        sample = all[run.line - 2]
        expect group.machines[entry.machine].name == "M{sample.machine}"
        expect group.benchmarks[entry.benchmark].name == "B{sample.benchmark}"
        expect group.machines.map(machine => machine.name) == chained_to(sample.machine, all)
      }
    }
  }
}

test "a machine with no score is a group by itself, in its place among the others" (
  all: Samples,
  unscored: [MachineNumber; 2],
) {
  kept = all.filter(one => not unscored.has(one.machine))
  expected = all.map(one => chained_to(one.machine, kept))

  // A file can't set all of its rows aside, so they're set aside once it's been read.
  var sheet = Sheet.read(csv_of(all))
  lines = List.filled_by(all.size, at => Size(at + 2))
  sheet.set_aside(Set.of(lines.filter(line => unscored.has(all[line - 2].machine))), "rumor")
  found = split(Collection.of(sheet))
  expect found.map(group => group.machines.map(machine => machine.name))
    == Set.of(expected).keys().sorted()
  expect found.all(group => group.has_scores() != group.benchmarks.is_empty())
}
