// Finds the earlier machine, if any, against which a record is too close to call.
part proofs/rivals

import ./scale { Scale }

// Shares that are this close are a tie, so that the fit's rounding doesn't choose between them.
const tie_margin = 1e-9

type Contender { machine: Size, year: Int, speed: F64, whisker: F64 }

// `share` is the holder's lead over the machine, divided by that lead's own margin.
type Rival { machine: Size, share: F64 }

// Returns the rival of each record holder. It's the machine from an earlier year with the smallest
// share, if that's at most 1. A tie goes to the earliest, and then by name.
pub fn find(scale: Scale, holders: [Size]) -> List<Size?> {
  claim are_rivals(scale, holders, result)

  from_reference = scale.probe(scale.reference)
  all = List.filled_by(scale.group.machines.size, machine => Contender {
    machine,
    year: scale.group.machines[machine].year,
    speed: scale.speed(machine),
    whisker: scale.margin_from(from_reference, machine),
  })

  longest_whisker = all.map(one => one.whisker).max() else panic("the reference is a machine")
  by_speed = all.sorted_by(one => one.speed)
  prove every one in by_speed { one.is_from(scale) }
  prove if has_finite_figures(scale) { is_ordered(by_speed, longest_whisker) }
  prove every machine in 0..all.size {
    any one in by_speed { one.machine == machine }
  }

  holders.map(holder => closest(scale, all[holder], by_speed, longest_whisker))
}

// Thousands of holders can't each be measured against a million machines. But no lead's margin is
// more than the two machines' whiskers together. So this goes down from the fastest of the slower
// machines, and leaves out those whose share is sure to be above the best so far.
fn closest(scale: Scale, holder: Contender, by_speed: [Contender], longest_whisker: F64) -> Size? {
  proved require holder.is_from(scale) and is_lineup(scale, by_speed, longest_whisker)
  claim is_verdict(scale, holder.machine, result)

  slower = by_speed[..by_speed.partition_point(other => other.speed < holder.speed)]
  from_holder = scale.probe(holder.machine)
  var close = List<Rival>(), limit = 1.0
  for at, other in reverse slower {
    invariant limit <= 1.0
    invariant every rival in close { casts_doubt(scale, rival.machine, holder.machine) }
    invariant if close.last() is some(rival) { rival.share <= limit } else { limit == 1.0 }
    invariant if close.is_empty() {
      every done in at..slower.size { is_no_rival(scale, holder, slower[done]) }
    }

    lead = holder.speed - other.speed
    proof times_one(limit, lead, holder.whisker + other.whisker)
    if lead > limit * (holder.whisker + longest_whisker) {
      proof if close.is_empty() and has_finite_figures(scale) {
        rest_are_clear(scale, holder, by_speed, longest_whisker, at)
      }

      break
    }

    if lead > limit * (holder.whisker + other.whisker) or other.year >= holder.year { continue }

    share = lead / scale.margin_from(from_holder, other.machine)
    if share <= limit {
      close.push(Rival { machine: other.machine, share })
      limit = min(limit, share + tie_margin)
    }
  }

  proof if close.is_empty() and has_finite_figures(scale) {
    no_rival_is_solid(scale, holder, by_speed, longest_whisker)
  }

  // Machines are numbered in order of year and then name.
  close.filter(rival => rival.share <= limit).map(rival => rival.machine).min()
}

spec fn are_rivals(scale: Scale, holders: [Size], rivals: [Size?]) -> Bool {
  rivals.size == holders.size
    and every at, holder in holders { is_verdict(scale, holder, rivals[at]) }
}

pub spec fn is_verdict(scale: Scale, holder: Size, rival: Size?) -> Bool {
  match rival {
    some(machine) => casts_doubt(scale, machine, holder)
    none => not has_finite_figures(scale) or is_solid(scale, holder)
  }
}

// Whether the machine is from an earlier year, and the holder's lead over it is within its margin.
spec fn casts_doubt(scale: Scale, machine: Size, holder: Size) -> Bool {
  scale.group.machines.get(machine) is some(earlier)
    and scale.group.machines.get(holder) is some(later)
    and earlier.year < later.year
    and lead_of(scale, holder, machine) / scale.margin_from(scale.probe(holder), machine) <= 1.0
}

// Whether no slower machine casts doubt, leaving out those that trail by more than both whiskers.
// That no margin is as wide as that is only tested.
spec fn is_solid(scale: Scale, holder: Size) -> Bool {
  every machine in 0..scale.group.machines.size {
    scale.speed(machine) >= scale.speed(holder)
      or lead_of(scale, holder, machine) > whisker_of(scale, holder) + whisker_of(scale, machine)
      or not casts_doubt(scale, machine, holder)
  }
}

spec fn lead_of(scale: Scale, holder: Size, machine: Size) -> F64 {
  scale.speed(holder) - scale.speed(machine)
}

spec fn whisker_of(scale: Scale, machine: Size) -> F64 {
  scale.margin_from(scale.probe(scale.reference), machine)
}

spec fn has_finite_figures(scale: Scale) -> Bool {
  every machine in 0..scale.group.machines.size {
    scale.speed(machine).is_finite() and whisker_of(scale, machine).is_finite()
  }
}
