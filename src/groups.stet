// Divides a collection into groups of machines that are joined by chains of shared tests.
part proofs/groups

import graph
import ./collection { Collection, Entry }
import ./machine { Machine }

// Returns the groups, in order of their earliest machines. Each is a collection of its own, with
// just the benchmarks that its machines ran. A machine with no score is a group by itself.
pub fn split(whole: Collection) -> List<Collection> {
  proved require whole.has_distinct_machines()
  claim is_division(whole, result)

  labels = label_machines(whole.machines.size, whole.benchmarks.size, whole.entries)
  by_label = whole.entries.group_by(entry => labels[entry.machine])
  var groups = List<Collection>()
  spec var group_labels = List<Size>()
  for label, machines in machines_by_label(labels) {
    // Each group so far is all the machines with one label.
    invariant groups.size == group_labels.size
      and every at, group in groups { has_label(whole, labels, group_labels[at], group) }
    invariant every group in groups { keeps_scores(whole, group) }

    entries = by_label.get(label) else []
    prove identical(entries, whole.entries.filter(entry => labels[entry.machine] == label))
    group = restrict(whole, machines, entries)
    prove has_label(whole, labels, label, group)
    groups.push(group)
    spec group_labels = group_labels + [label]
  }

  proof labels_divide(whole, labels, group_labels, groups)
  groups
}

// Whether every machine is in exactly one of these groups.
pub spec fn is_division(whole: Collection, groups: [Collection]) -> Bool {
  (every group in groups { is_group_of(whole, group) and keeps_scores(whole, group) })
    and (every entry in whole.entries { entry.machine < whole.machines.size })
    and (every machine in whole.machines {
      any group in groups { group.machines.has(machine) }
    })
    and every i in 0..groups.size, j in 0..groups.size { i == j or are_apart(groups[i], groups[j]) }
}

// Whether the group has a machine of the whole and just those that are chained to it, once each.
spec fn is_group_of(whole: Collection, group: Collection) -> Bool {
  machines = whole.machines
  group.machines.size > 0
    and group.has_distinct_machines()
    and (every machine in group.machines { machines.has(machine) })
    and every a in 0..machines.size, b in 0..machines.size {
      if group.machines.has(machines[a]) {
        group.machines.has(machines[b]) == are_chained(whole.entries, a, b)
      }
    }
}

// Whether the group has all of its machines' scores, unchanged, and no others.
spec fn keeps_scores(whole: Collection, group: Collection) -> Bool {
  its_entries = whole.entries.filter(
    entry => whole.machines.get(entry.machine) is some(machine) and group.machines.has(machine)
  )
  are_renumbered(whole, its_entries, group)
}

spec fn are_renumbered(whole: Collection, entries: [Entry], group: Collection) -> Bool {
  group.entries.size == entries.size and every at, kept in group.entries {
    identical(group.machines.get(kept.machine), whole.machines.get(entries[at].machine))
      and identical(
        group.benchmarks.get(kept.benchmark),
        whole.benchmarks.get(entries[at].benchmark),
      )
      and identical(kept.runs, entries[at].runs)
  }
}

spec fn are_apart(a: Collection, b: Collection) -> Bool {
  every machine in a.machines { not b.machines.has(machine) }
}

// Whether a chain of shared tests, of any length, joins the machines with these numbers.
pub spec fn are_chained(entries: [Entry], a: Int, b: Int) -> Bool {
  any chain: Chain { is_within(entries, a, b, chain.length) }
}

spec data Chain { length: Int }

// Whether b is a, or shares a test with a machine that's one link nearer to a.
spec fn is_within(entries: [Entry], a: Int, b: Int, links: Int) -> Bool {
  decreases links

  if a == b { return true }
  if links <= 0 { return false }
  any near in entries, far in entries {
    near.benchmark == far.benchmark
      and far.machine == b
      and is_within(entries, a, near.machine, links - 1)
  }
}

// Gives two machines the same label exactly when a chain of shared tests joins them.
fn label_machines(machine_count: Size, benchmark_count: Size, entries: [Entry]) -> List<Size> {
  require every entry in entries {
    entry.machine < machine_count and entry.benchmark < benchmark_count
  }

  claim result.size == machine_count

  // Machines that share a test have one label, and so all the machines along a chain do.
  claim every a in entries, b in entries {
    if a.benchmark == b.benchmark { result[a.machine] == result[b.machine] }
  }

  // Machines with one label can't be put on two sides without some test being on both.
  claim every sides: List<Bool> {
    if sides.size == machine_count and splits_no_test(sides, entries) {
      every a in 0..machine_count, b in 0..machine_count {
        if result[a] == result[b] { sides[a] == sides[b] }
      }
    }
  }

  claim follow_chains(result, entries)

  var first_to_run: List<Size?> = List.filled(benchmark_count, none)
  var sets = graph.UnionFind.new()
  for at, entry in entries {
    // Each machine so far is in one set with the first to run its test.
    invariant every done in entries[..at] {
      first_to_run[done.benchmark] is some(machine)
        and sets.smallest_in_set(machine) == sets.smallest_in_set(done.machine)
    }

    invariant every benchmark, first in first_to_run {
      if first is some(machine) {
        any other in entries { other.benchmark == benchmark and other.machine == machine }
      }
    }

    invariant every sides: List<Bool> {
      if splits_no_test(sides, entries) {
        every machine in 0..machine_count {
          sides.get(sets.smallest_in_set(machine)) == sides.get(machine)
        }
      }
    }

    first = first_to_run[entry.benchmark] else entry.machine
    first_to_run[entry.benchmark] = first
    _ = sets.union(first, entry.machine)
  }

  labels = sets.labels(machine_count)
  proof labels_follow_chains(labels, entries)
  labels
}

spec fn splits_no_test(sides: [Bool], entries: [Entry]) -> Bool {
  every a in entries, b in entries {
    if a.benchmark == b.benchmark { sides.get(a.machine) == sides.get(b.machine) }
  }
}

fn machines_by_label(labels: [Size]) -> Map<Size, List<Size>> {
  claim every label in labels { result.has(label) }
  claim every label, machines in result { are_labeled(labels, labels.size, label, machines) }

  var members = Map<Size, List<Size>>()
  for machine, label in labels {
    invariant every done in labels[..machine] { members.has(done) }
    invariant every other, machines in members { are_labeled(labels, machine, other, machines) }

    members.get_or_insert(label, []).push(machine)
  }

  members
}

// Returns the part of a collection that has these machines and their entries, renumbered in the
// same order.
fn restrict(whole: Collection, machines: [Size], entries: [Entry]) -> Collection {
  proved require whole.has_distinct_machines() and rises(machines)
  proved require every entry in entries { machines.has(entry.machine) }
  claim result.has_distinct_machines()
  claim are_machines_of(whole, machines, result.machines)
  claim are_renumbered(whole, entries, result)

  benchmarks = each_once(entries.map(entry => entry.benchmark))
  kept = machines.map(number => whole.machines[number])
  Collection {
    machines: kept,
    benchmarks: benchmarks.map(number => whole.benchmarks[number]),
    entries: entries.map(entry => Entry {
      ..entry,
      machine: position(machines, entry.machine),
      benchmark: position(benchmarks, entry.benchmark),
    }),
  }
}

// Returns these numbers in order, with no repeats.
fn each_once(numbers: [Size]) -> List<Size> {
  claim rises(result)
  claim every number in numbers { result.has(number) }
  claim every number in result { numbers.has(number) }

  Set.of(numbers).keys().sorted()
}

fn position(sorted: [Size], wanted: Size) -> Size {
  claim if sorted.has(wanted) and rises(sorted) { sorted.get(result) == wanted }

  sorted.partition_point(number => number < wanted)
}

spec fn rises(numbers: [Size]) -> Bool {
  every i in 0..numbers.size, j in 0..i { numbers[j] < numbers[i] }
}
