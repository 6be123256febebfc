// The records on a scale: who holds each, and whether it's in doubt.
part proofs/records

import ./rivals
import ./scale { Scale }
import ./staircase { Point }

// Both are numbers of machines. A record is in doubt if its lead over any earlier machine is within
// that lead's own 95% range, and then the rival is the closest call.
pub data Record { holder: Size, rival: Size? }

pub type Standing = record | doubtful_record | also_ran

// Returns them in order of year.
pub fn find(scale: Scale) -> List<Record> {
  claim holders_of(result) == staircase.climb(points_of(scale))
  claim are_records_of(scale, result)

  holders = find_holders(scale)
  found = rivals.find(scale, holders)
  List.filled_by(holders.size, at => Record { holder: holders[at], rival: found[at] })
}

pub fn find_holders(scale: Scale) -> List<Size> {
  claim if has_moderate_speeds(scale) { are_record_holders(scale, result) }

  points = points_of(scale)
  holders = staircase.climb(points)
  proof if has_moderate_speeds(scale) { climb_finds_holders(scale, points, holders) }
  holders
}

pub fn holders_of(records: [Record]) -> List<Size> {
  claim result.size == records.size and every at, record in records { result[at] == record.holder }

  records.map(record => record.holder)
}

// Returns each machine's standing, by its number.
pub fn standings(records: [Record], machine_count: Size) -> List<Standing> {
  claim marks_just(result, records, machine_count)
  claim marks_doubts(result, records)

  var all = List.filled(machine_count, Standing.also_ran)
  for record in records {
    all[record.holder] = if record.rival is none { :record } else { :doubtful_record }
  }

  all
}

pub fn points_of(scale: Scale) -> List<Point> {
  claim are_points_of(scale, result)

  machines = scale.group.machines
  List.filled_by(machines.size, number => Point.of(machines[number].year, scale.speed(number)))
}

pub spec fn are_records_of(scale: Scale, records: [Record]) -> Bool {
  (not has_moderate_speeds(scale) or are_record_holders(scale, holders_of(records)))
    and every record in records { rivals.is_verdict(scale, record.holder, record.rival) }
}

// The staircase's rules, for the years and speeds that are shown. A lead is a logarithm, so 1e-6 is
// one part in a million, and 0.01e-6 either way allows for rounding.
pub spec fn are_record_holders(scale: Scale, holders: [Size]) -> Bool {
  machines = scale.group.machines
  (every holder in holders {
    holder < machines.size and leads_earlier_years(scale, holder, 0.99e-6)
  })
    and (every holder in holders, other in 0..machines.size {
      if machines[other].year == machines[holder].year {
        scale.speed(other) - scale.speed(holder) < 0.01e-6
      }
    })
    and (every machine in 0..machines.size {
      if leads_earlier_years(scale, machine, 1.01e-6) {
        any holder in holders { machines[holder].year == machines[machine].year }
      }
    })
    and every at in 1..holders.size { machines[holders[at - 1]].year < machines[holders[at]].year }
}

// That's within a factor of about 10^434,000 of the reference. Far beyond it, a float's own
// rounding would matter.
pub spec fn has_moderate_speeds(scale: Scale) -> Bool {
  every machine in 0..scale.group.machines.size { scale.speed(machine).abs() <= 1e6 }
}

pub spec fn leads_earlier_years(scale: Scale, machine: Int, lead: F64) -> Bool {
  machines = scale.group.machines
  0 <= machine < machines.size and every other in 0..machines.size {
    if machines[other].year < machines[machine].year {
      scale.speed(machine) - scale.speed(other) > lead
    }
  }
}

// Whether the machines that are marked as record holders are exactly those of these records.
pub spec fn marks_just(standings: [Standing], records: [Record], machine_count: Int) -> Bool {
  standings.size == machine_count and every machine, standing in standings {
    (standing != :also_ran) == any record in records { record.holder == machine }
  }
}

// Whether each record that's marked as in doubt has a rival, and each that's marked as sure has
// none.
pub spec fn marks_doubts(standings: [Standing], records: [Record]) -> Bool {
  every machine, standing in standings {
    standing == :also_ran or any record in records {
      record.holder == machine and (standing == :record) == (record.rival is none)
    }
  }
}
