part of records

spec fn are_points_of(scale: Scale, points: [Point]) -> Bool {
  points.size == scale.group.machines.size and every number, point in points {
    point.year == scale.group.machines[number].year and point.stands_for(scale.speed(number))
  }
}

// What `climb` proves of whole numbers of billionths carries over to the speeds themselves.
proof fn climb_finds_holders(scale: Scale, points: [Point], holders: [Size]) {
  require has_moderate_speeds(scale), are_points_of(scale, points), staircase.rises(points, holders)
  require every holder in holders {
    staircase.beats_earlier_years(points, holder) and staircase.leads_its_year(points, holder)
  }

  require every machine in 0..points.size {
    if staircase.beats_earlier_years(points, machine) {
      staircase.is_under_a_holder(points, holders, machine)
    }
  }

  claim are_record_holders(scale, holders)

  prove every a in 0..points.size, b in 0..points.size {
    keeps_lead(points[a].speed - points[b].speed, scale.speed(a) - scale.speed(b))
  } by {
    rounding_keeps_lead(points[a], points[b], scale.speed(a), scale.speed(b))
  }
}

spec fn keeps_lead(billionths: Int, lead: F64) -> Bool {
  (if billionths > 1000 { lead > 0.99e-6 } else { not (lead > 1.01e-6) })
    and (billionths > 0 or lead < 0.01e-6)
}

proof fn rounding_keeps_lead(a: Point, b: Point, a_speed: F64, b_speed: F64) {
  require a_speed.abs() <= 1e6, b_speed.abs() <= 1e6
  require a.stands_for(a_speed), b.stands_for(b_speed)
  claim keeps_lead(a.speed - b.speed, a_speed - b_speed)
}

// If a machine has none from an earlier year, its own year has a record.
pub proof fn has_record_by_its_year(scale: Scale, holders: [Size], machine: Size) {
  require are_record_holders(scale, holders), machine < scale.group.machines.size
  claim any holder in holders {
    scale.group.machines[holder].year <= scale.group.machines[machine].year
  }

  decreases scale.group.machines[machine].year

  machines = scale.group.machines
  if machines.find_where(other => other.year < machines[machine].year) is some(earlier) {
    has_record_by_its_year(scale, holders, earlier)
  }
}

pub proof fn are_in_order(scale: Scale, records: [Record]) {
  require are_record_holders(scale, holders_of(records))
  claim every i in 0..records.size, j in 0..i {
    scale.group.machines[records[j].holder].year < scale.group.machines[records[i].holder].year
  }
}
