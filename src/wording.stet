// How numbers are written for people.

// Writes the number that has this natural logarithm, which may be beyond the range of an F64.
pub fn number(log: F64, digits: Int = 3) -> Text {
  require 1 <= digits <= 9

  log10 = log / F64(10).ln()
  var exponent = log10.floor().to_int() else panic("a logarithm is finite")
  var leading = F64(10).pow(log10 - F64(exponent)).round_to(digits - 1)
  if leading >= 10.0 {
    leading = 1.0
    exponent += 1
  }

  if not (-5 <= exponent <= 8) { return "{leading}e{exponent}" }
  rounded = "{leading}e{exponent}".to_float() else panic("that's a number")
  rounded.without_exponent().with_commas()
}

pub fn times(log: F64) -> Text { "{number(log)}×" }

pub fn faster_or_slower(log: F64) -> Text {
  "{times(log.abs())} {if log > 0.0 { "faster" } else { "slower" }}"
}

pub fn range(log: F64, margin: F64) -> Text { "{number(log - margin)} to {number(log + margin)}" }

test "a number is rounded to three digits" {
  (value, written) = each(
    (1.0, "1"),
    (0.9999, "1"),
    (2.345678, "2.35"),
    (1000.0, "1,000"),
    (1234567.0, "1,230,000"),
    (0.000123456, "0.000123"),
    (999_900_000.0, "1e9"),
    (4.5e-12, "4.5e-12"),
  )
  expect number(value.ln()) == written
}

expect number(F64(1757).ln(), digits: 4) == "1,757"
expect times(700.0 * F64(10).ln()) == "1e700×"
