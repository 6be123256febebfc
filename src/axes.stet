// Where years and speeds fall on the page, and which of them get a grid line.
import ./svg { Spot }

pub const page_width = 1200.0
pub const margin = 32.0
pub const left = 112.0
pub const right = page_width - margin
pub const top = 128.0
pub const bottom = 768.0

const decade = F64(10).ln()

// Speeds are natural logarithms.
pub data Axes { first_year: F64, last_year: F64, slowest: F64, fastest: F64 }

// Leaves some room around these extremes, even if they're all one point.
pub fn Axes.around(first_year: Int, last_year: Int, slowest: F64, fastest: F64) -> Axes {
  spare_years = max(0.07 * F64(last_year - first_year), 1.2)
  spare_speed = max(0.03 * (fastest - slowest), 0.3)
  Axes {
    first_year: F64(first_year) - spare_years,
    last_year: F64(last_year) + spare_years,
    slowest: slowest - spare_speed,
    fastest: fastest + spare_speed,
  }
}

pub fn Axes.x(self, year: F64) -> F64 {
  left + (right - left) * (year - @first_year) / (@last_year - @first_year)
}

pub fn Axes.y(self, speed: F64) -> F64 {
  bottom - (bottom - top) * (speed - @slowest) / (@fastest - @slowest)
}

pub fn Axes.spot(self, year: F64, speed: F64) -> Spot { Spot { x: @x(year), y: @y(speed) } }

pub fn Axes.year_ticks(self) -> List<F64> { round_numbers(@first_year, @last_year) }

// Powers of ten, with more between them if there would be few. A speed of 1 always has one.
pub fn Axes.speed_ticks(self) -> List<F64> {
  (low, high) = (@slowest / decade, @fastest / decade)
  if high - low >= 3.5 { return round_numbers(low, high).map(power => power * decade) }

  multiples: List<F64> = if high - low >= 1.2 {
    [1.0, 2.0, 5.0]
  } else {
    [1.0, 1.5, 2.0, 3.0, 5.0, 8.0]
  }

  round_numbers(low - 1.0, high)
    .flat_map(power => multiples.map(multiple => power * decade + multiple.ln()))
    .filter(speed => @slowest <= speed <= @fastest)
}

// The multiples in this range of the least of 1, 2, 5, 10, 20 and so on that makes 14 gaps at most.
fn round_numbers(low: F64, high: F64) -> List<F64> {
  least = max((high - low) / 14.0, 1.0)
  power = F64(10).pow(least.log10().floor())
  stride = power * ([1.0, 2.0, 5.0].first_where(multiple => multiple * power >= least) else 10.0)

  var numbers = List<F64>(), number = (low / stride).ceil() * stride
  while number <= high {
    numbers.push(number)
    number += stride
  }

  numbers
}

expect Axes.around(1970, 1970, 0.0, 0.0).year_ticks() == [1969.0, 1970.0, 1971.0]
expect round_numbers(1948.0, 1981.0) == [1950.0, 1955.0, 1960.0, 1965.0, 1970.0, 1975.0, 1980.0]

test "any range of speeds has a readable number of ticks, with one at the reference" (
  below: u16,
  above: u16,
) {
  axes = Axes.around(1970, 1980, -F64(below) / 50.0, F64(above) / 50.0)
  ticks = axes.speed_ticks()
  expect 2 <= ticks.size <= 15 and ticks.has(0.0)
  expect ticks.all(tick => top - 0.01 <= axes.y(tick) <= bottom + 0.01)
}
