// Finds the record holders.

// Speeds that are closer than one part in a million are a tie. That's far more than the fit's
// rounding, which could otherwise hand a record to a machine that only equals an earlier one.
const tie_margin = 1000

// `speed` is a natural logarithm, in billionths.
pub data Point { year: Int, speed: Int }

pub fn Point.of(year: Int, log_speed: F64) -> Point {
  claim result.year == year and result.stands_for(log_speed)

  Point { year, speed: (log_speed * 1e9).round().to_int() else panic("a speed is finite") }
}

pub spec fn Point.stands_for(self, log_speed: F64) -> Bool {
  (log_speed * 1e9).round().to_int() == @speed
}

// Returns the numbers of the record holders, in order of year.
pub fn climb(points: [Point]) -> List<Size> {
  require every at in 1..points.size { points[at - 1].year <= points[at].year }
  claim every holder in result { beats_earlier_years(points, holder) }

  // A machine that beats all earlier years can only lose the record to one from its own year.
  claim every machine in 0..points.size {
    if beats_earlier_years(points, machine) { is_under_a_holder(points, result, machine) }
  }

  claim every holder in result { leads_its_year(points, holder) }

  // The staircase never goes down, stays level or turns back.
  claim rises(points, result)

  var holders = List<Size>(), to_beat: Int? = none, fastest = Int.min_value()
  for machine, point in points {
    invariant every done in 0..machine { points[done].speed <= fastest }
    invariant if machine == 0 {
      to_beat is none and fastest == Int.min_value()
    } else {
      (any done in 0..machine { points[done].speed == fastest })
        and is_best_before(points, points[machine - 1].year, to_beat)
    }

    invariant every holder in holders { holder < machine and beats_earlier_years(points, holder) }

    invariant rises(points, holders)

    if machine > 0 and points[machine - 1].year < point.year { to_beat = fastest }
    prove is_best_before(points, point.year, to_beat)
    fastest = max(fastest, point.speed)
    if to_beat is some(speed) and point.speed <= speed + tie_margin { continue }

    if holders.last() is some(holder) and points[holder].year == point.year {
      if point.speed > points[holder].speed { holders[holders.size - 1] = machine }
    } else {
      holders.push(machine)
    }
  }

  holders
}

pub spec fn beats_earlier_years(points: [Point], machine: Int) -> Bool {
  point = points.get(machine) else return false
  every other in points {
    if other.year < point.year { point.speed > other.speed + 1000 }
  }
}

pub spec fn leads_its_year(points: [Point], machine: Int) -> Bool {
  point = points.get(machine) else return false
  every other in points {
    if other.year == point.year { point.speed >= other.speed }
  }
}

pub spec fn rises(points: [Point], holders: [Size]) -> Bool {
  every at in 1..holders.size {
    points.get(holders[at - 1]) is some(before)
      and points.get(holders[at]) is some(after)
      and before.year < after.year
      and before.speed < after.speed
  }
}

pub spec fn is_under_a_holder(points: [Point], holders: [Size], machine: Int) -> Bool {
  point = points.get(machine) else return false
  any holder in holders {
    points.get(holder) is some(best) and best.year == point.year and best.speed >= point.speed
  }
}

spec fn is_best_before(points: [Point], year: Int, best: Int?) -> Bool {
  speed = best else return every point in points { point.year >= year }
  (every point in points {
    if point.year < year { point.speed <= speed }
  }) and any point in points { point.year < year and point.speed == speed }
}
