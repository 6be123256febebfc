// Chooses the machine whose speed is 1.
import ./collection { Collection }

// The number of a group, and a machine's number in that group.
pub data Place { group: Size, machine: Size }

pub data NoSuchMachine { name: Text }
pub data NoScoreInUse { name: Text }

// With no name given, it's the machine that ran the most benchmarks in the largest group.
pub fn choose(all: [Collection], wanted: Text?) -> Place {
  proved require any group in all { group.has_scores() }
  claim if succeeds { result.group < all.size and all[result.group].has_scores() }
  claim if succeeds and wanted is some(name) { has_name_at(all, result, name) }
  claim if fails { wanted is some(name) and is_refused(all, name) }

  name = wanted else {
    largest = largest_with_scores(all)
    return Place { group: largest, machine: most_tested(all[largest]) }
  }

  place = locate(all, name) else fail NoSuchMachine { name }
  home = all[place.group]
  if not home.has_scores() {
    fail NoScoreInUse { name: home.machines[place.machine].name }
  }

  place
}

pub fn locate(all: [Collection], name: Str) -> Place? {
  claim if result is some(place) { has_name_at(all, place, name) }
  claim if result is none {
    every group in all, machine in group.machines { not machine.is_called(name) }
  }

  for number, group in all {
    if group.find_machine(name) is some(machine) { return Place { group: number, machine } }
  }

  none
}

fn largest_with_scores(all: [Collection]) -> Size {
  claim result < all.size
  claim all[result].has_scores() == any group in all { group.has_scores() }

  all.find_max_by(group => (group.has_scores(), group.machines.size))
    else panic("there's a machine")
}

fn most_tested(group: Collection) -> Size {
  var counts = List.filled(group.machines.size, 0)
  for entry in group.entries { counts[entry.machine] += 1 }
  counts.find_max_by(count => count) else panic("a group has a machine")
}

pub spec fn has_name_at(all: [Collection], place: Place, name: Str) -> Bool {
  place.group < all.size
    and all[place.group].machines.get(place.machine) is some(found)
    and found.is_called(name)
}

// Whether no machine has the name, or one that has it is in a group with no scores.
pub spec fn is_refused(all: [Collection], name: Str) -> Bool {
  (every group in all, machine in group.machines { not machine.is_called(name) })
    or any group in all, machine in group.machines {
      machine.is_called(name) and not group.has_scores()
    }
}
