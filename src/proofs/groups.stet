part of groups

spec fn follow_chains(labels: [Size], entries: [Entry]) -> Bool {
  every a in 0..labels.size, b in 0..labels.size {
    (labels[a] == labels[b]) == are_chained(entries, a, b)
  }
}

proof fn labels_follow_chains(labels: [Size], entries: [Entry]) {
  require labels.size <= 1 << 48, every entry in entries { entry.machine < labels.size }
  require every a in entries, b in entries {
    if a.benchmark == b.benchmark { labels[a.machine] == labels[b.machine] }
  }

  require every sides: List<Bool> {
    if sides.size == labels.size and splits_no_test(sides, entries) {
      every a in 0..labels.size, b in 0..labels.size {
        if labels[a] == labels[b] { sides[a] == sides[b] }
      }
    }
  }

  claim follow_chains(labels, entries)

  prove every a in 0..labels.size, b in 0..labels.size {
    (labels[a] == labels[b]) == are_chained(entries, a, b)
  } by {
    prove every chain: Chain {
      if is_within(entries, a, b, chain.length) { labels[a] == labels[b] }
    } by {
      chain_keeps_label(labels, entries, a, b, chain.length)
    }

    // The machines that are chained to a make one side, and that splits no test.
    sides = range_list(0, labels.size).map(machine => are_chained(entries, a, machine))
    prove every near in entries, far in entries {
      if near.benchmark == far.benchmark and sides[near.machine] { sides[far.machine] }
    } by {
      chain_grows(entries, a, near, far)
    }
  }
}

proof fn chain_keeps_label(labels: [Size], entries: [Entry], a: Int, b: Int, links: Int) {
  require every near in entries, far in entries {
    if near.benchmark == far.benchmark { labels.get(near.machine) == labels.get(far.machine) }
  }

  require is_within(entries, a, b, links)
  claim labels.get(a) == labels.get(b)
  decreases links

  if links > 0 {
    prove every near in entries {
      if is_within(entries, a, near.machine, links - 1) {
        labels.get(a) == labels.get(near.machine)
      }
    } by {
      chain_keeps_label(labels, entries, a, near.machine, links - 1)
    }
  }
}

proof fn chain_grows(entries: [Entry], a: Int, near: Entry, far: Entry) {
  require any entry in entries { identical(entry, near) }
  require any entry in entries { identical(entry, far) }
  require near.benchmark == far.benchmark, are_chained(entries, a, near.machine)
  claim are_chained(entries, a, far.machine)

  prove every chain: Chain {
    if is_within(entries, a, near.machine, chain.length) { are_chained(entries, a, far.machine) }
  } by {
    longer = Chain { length: max(chain.length, 0) + 1 }
    prove is_within(entries, a, near.machine, longer.length - 1)
    prove is_within(entries, a, far.machine, longer.length)
  }
}

// Whether these are the machines below `count` that have this label, in order, and there are some.
spec fn are_labeled(labels: [Size], count: Int, label: Size, machines: [Size]) -> Bool {
  machines.size > 0
    and rises(machines)
    and (every machine in machines { machine < count and labels.get(machine) == label })
    and every machine in 0..count { labels.get(machine) != label or machines.has(machine) }
}

spec fn are_machines_of(whole: Collection, numbers: [Size], kept: [Machine]) -> Bool {
  (every machine in kept { whole.machines.has(machine) })
    and every number, machine in whole.machines { kept.has(machine) == numbers.has(number) }
}

// Whether the group has just the machines that have this label.
spec fn has_label(whole: Collection, labels: [Size], label: Int, group: Collection) -> Bool {
  group.machines.size > 0
    and group.has_distinct_machines()
    and (every machine in group.machines { whole.machines.has(machine) })
    and every number, machine in whole.machines {
      group.machines.has(machine) == (labels.get(number) is some(own) and own == label)
    }
}

proof fn labels_divide(
  whole: Collection,
  labels: [Size],
  group_labels: [Size],
  groups: [Collection],
) {
  require labels.size == whole.machines.size, follow_chains(labels, whole.entries)
  require groups.size == group_labels.size, group_labels.all_distinct(label => label)
  require every at, group in groups { has_label(whole, labels, group_labels[at], group) }
  require every label in labels { group_labels.has(label) }

  claim every group in groups { is_group_of(whole, group) }
  claim every machine in whole.machines {
    any group in groups { group.machines.has(machine) }
  }

  claim every i in 0..groups.size, j in 0..groups.size { i == j or are_apart(groups[i], groups[j]) }
}
