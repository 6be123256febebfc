// Scores as exact fractions. A score's units cancel here, before anything is rounded, so the rest
// of the program gets the same bits whatever the units were.
part proofs/score

import big { Nat, power }

// A ratio keeps this many bits after the point, which is more than an F64 can hold.
const ratio_bits = 64

pub type Score { numerator: Nat, denominator: Nat }
  where not numerator.is_zero() and not denominator.is_zero()

// Reads a number such as 12, 0.25 or 1.5e6. Returns none unless it's above 0 and within the range
// of an F64, which keeps a short exponent from asking for a huge number.
pub fn Score.parse(text: Str) -> Score? {
  if try text.to_float() <= 0.0 { return none }
  lower = text.lower_ascii()
  (mantissa, exponent_text) = lower.trim_prefix("+").cut('e')
  (whole, after_point) = mantissa.cut('.')
  fraction = after_point else ""
  digits = try Nat.parse_decimal(whole + fraction)
  exponent = (try (exponent_text else "0").to_int()) - fraction.size
  ten = Nat.from_u64(10)
  Score {
    numerator: digits.mul(ten.pow(max(exponent, 0))),
    denominator: ten.pow(max(-exponent, 0)),
  }
}

// Turns a time into a rate.
pub fn Score.reciprocal(self) -> Score {
  Score { numerator: @denominator, denominator: @numerator }
}

// Returns the natural logarithm of each of a benchmark's scores divided by the lowest of them.
pub fn log_ratios(scores: [Score]) -> List<F64> {
  require scores.size > 0

  fixed_point_ratios(scores).map(ratio => log_of_fixed_point(ratio))
}

// Returns the natural logarithm of a score divided by another, which may be the higher of the two.
pub fn log_ratio(score: Score, base: Score) -> F64 {
  logs = log_ratios([score, base])
  logs[0] - logs[1]
}

fn fixed_point_ratios(scores: [Score]) -> List<Nat> {
  require scores.size > 0
  claim are_ratios(result, scores)

  base = scores[find_lowest(scores)]
  scores.map(score => score.fixed_point_ratio(base))
}

pub fn find_lowest(scores: [Score]) -> Size {
  require scores.size > 0
  claim result == lowest_of_first(scores, scores.size)

  var lowest: Size = 0
  for at, score in scores {
    if score.is_below(scores[lowest]) { lowest = at }
  }

  lowest
}

fn Score.is_below(self, other: Score) -> Bool {
  claim result == is_lower(self, other)

  @numerator.mul(other.denominator).compare(other.numerator.mul(@denominator)) < 0
}

// Returns the natural logarithm of the score. This does depend on the units.
pub fn Score.log(self) -> F64 {
  log_of_fixed_point(@numerator) - log_of_fixed_point(@denominator)
}

fn Score.fixed_point_ratio(self, base: Score) -> Nat {
  claim result.value() == exact_ratio(self, base)

  dividend = @numerator.mul(base.denominator).shl(ratio_bits)
  division = dividend.div_rem(base.numerator.mul(@denominator)) else panic("a score is above 0")
  division.quotient
}

// Returns the natural logarithm of n / 2^ratio_bits, even where that's too large for an F64.
fn log_of_fixed_point(n: Nat) -> F64 {
  dropped = max(n.bit_length() - 64, 0)
  top = n.shr(dropped).to_u64() else panic("at most 64 bits are left")
  (F64(top).ldexp(-63)).ln() + F64(dropped + 63 - ratio_bits) * F64(2).ln()
}

// Whether `new` is `original` times `up / down`, however each of them was written.
pub spec fn is_scaled(original: Score, new: Score, up: Int, down: Int) -> Bool {
  new.numerator.value() * original.denominator.value() * down
    == original.numerator.value() * new.denominator.value() * up
}

// Multiplying all of a benchmark's scores by one fraction changes no bit of their log ratios.
pub proof fn units_cancel(before: [Score], after: [Score], up: Nat, down: Nat) {
  require up.value() > 0, down.value() > 0, before.size == after.size, before.size > 0
  require every i in 0..before.size { is_scaled(before[i], after[i], up.value(), down.value()) }
  claim if log_ratios(before) returns logs and log_ratios(after) returns new_logs {
    identical(logs, new_logs)
  }

  same_ratios(before, after, up.value(), down.value())
}
