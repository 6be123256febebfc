// The straight line through the record holders, and the doubling time that it gives.
import math
import ./scale { Scale }
import ./student
import ./wording

// Speeds are natural logarithms.
pub data Growth {
  mean_year: F64,
  mean_speed: F64,
  per_year: F64,
  margin: F64?,  // Half the 95% range of `per_year`. Two records can't show how far off a line is.
}

// The holders have to rise in year and in speed. Returns none if there aren't two.
pub fn Growth.of(scale: Scale, holders: [Size]) -> Growth? {
  if holders.size < 2 { return none }

  years = holders.map(holder => F64(scale.group.machines[holder].year))
  speeds = holders.map(holder => scale.speed(holder))
  mean_year = math.sum(years) / F64(holders.size)
  spread = math.sum_of(years, year => (year - mean_year).powi(2))
  weights = years.map(year => (year - mean_year) / spread)
  line = Growth {
    mean_year,
    mean_speed: math.sum(speeds) / F64(holders.size),
    per_year: math.dot(weights, speeds),
    margin: none,
  }

  if holders.size == 2 { return line }

  // A weak link moves every later holder together, which their scatter about the line can't show.
  freedom = holders.size - 2
  squares = math.sum_of_pairs(years, speeds, (year, speed) => (speed - line.speed_in(year)).powi(2))
  from_scatter = student.reach_95(freedom) * (squares / F64(freedom) / spread).sqrt()
  from_links = scale.margin_of_contrast(holders, weights)
  Growth { ..line, margin: from_scatter.hypot(from_links) }
}

pub fn Growth.speed_in(self, year: F64) -> F64 { @mean_speed + @per_year * (year - @mean_year) }

pub fn Growth.year_of(self, speed: F64) -> F64 { @mean_year + (speed - @mean_speed) / @per_year }

pub fn describe(growth: Growth?) -> Text {
  line = growth else return "A doubling time needs records from two different years"
  years = F64(2).ln() / line.per_year
  (unit, per_year) = if years < 3.0 { ("month", 12.0) } else { ("year", 1.0) }
  doubling = doubling_time(line.per_year / per_year)
  range = match line.margin {
    none => "from only two steps, so with no range"
    some(margin) => {
      shortest = doubling_time((line.per_year + margin) / per_year)
      if margin < line.per_year {
        "95% range {shortest} to {doubling_time((line.per_year - margin) / per_year)}"
      } else {
        "95% range {shortest} or more"
      }
    }
  }

  period = if doubling == "1" { "{unit}" } else { "{doubling} {unit}s" }
  "The record doubled every {period} ({range})"
}

fn doubling_time(rate: F64) -> Text { wording.number((F64(2).ln() / rate).ln(), digits: 2) }
