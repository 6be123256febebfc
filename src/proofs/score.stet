part of score

spec fn is_lower(a: Score, b: Score) -> Bool {
  a.numerator.value() * b.denominator.value() < b.numerator.value() * a.denominator.value()
}

spec fn exact_ratio(score: Score, base: Score) -> Int {
  divisor = base.numerator.value() * score.denominator.value()
  if divisor <= 0 { return 0 }
  score.numerator.value() * base.denominator.value() * power(2, ratio_bits) / divisor
}

spec fn lowest_of_first(scores: [Score], count: Int) -> Int {
  claim result == 0 or 0 < result < min(count, scores.size)

  if not (0 < count <= scores.size) { return 0 }
  earlier = lowest_of_first(scores, count - 1)
  if is_lower(scores[count - 1], scores[earlier]) { count - 1 } else { earlier }
}

spec fn are_ratios(ratios: [Nat], scores: [Score]) -> Bool {
  ratios.size == scores.size and every i in 0..scores.size {
    ratios[i].value() == exact_ratio(scores[i], scores[lowest_of_first(scores, scores.size)])
  }
}

// Two scores that are scaled alike have the same quotient, so they have the same order and ratio.
proof fn same_ratio(a: Score, b: Score, new_a: Score, new_b: Score, up: Int, down: Int) {
  require up > 0, down > 0, is_scaled(a, new_a, up, down), is_scaled(b, new_b, up, down)
  claim is_lower(a, b) == is_lower(new_a, new_b)
  claim exact_ratio(a, b) == exact_ratio(new_a, new_b)

  top = a.numerator.value() * b.denominator.value()
  bottom = b.numerator.value() * a.denominator.value()
  new_top = new_a.numerator.value() * new_b.denominator.value()
  new_bottom = new_b.numerator.value() * new_a.denominator.value()
  cancel(top * new_bottom, new_top * bottom, up * down)
  equal_fractions(top, bottom, new_top, new_bottom)
  equal_fractions(top * power(2, ratio_bits), bottom, new_top * power(2, ratio_bits), new_bottom)
}

proof fn cancel(a: Int, b: Int, factor: Int) {
  require factor > 0, a * factor == b * factor
  claim a == b
}

proof fn equal_fractions(a: Int, b: Int, c: Int, d: Int) {
  require a >= 0, b > 0, c >= 0, d > 0, a * d == c * b
  claim (a < b) == (c < d)
  claim a / b == c / d
}

proof fn same_lowest(before: [Score], after: [Score], up: Int, down: Int, count: Int) {
  require up > 0, down > 0, 0 <= count <= before.size, before.size == after.size
  require every i in 0..before.size { is_scaled(before[i], after[i], up, down) }
  claim lowest_of_first(before, count) == lowest_of_first(after, count)

  if count > 0 {
    same_lowest(before, after, up, down, count - 1)
    earlier = lowest_of_first(before, count - 1)
    same_ratio(before[count - 1], before[earlier], after[count - 1], after[earlier], up, down)
  }
}

proof fn same_ratios(before: [Score], after: [Score], up: Int, down: Int) {
  require up > 0, down > 0, before.size == after.size, before.size > 0
  require every i in 0..before.size { is_scaled(before[i], after[i], up, down) }
  claim every ratios: List<Nat>, new_ratios: List<Nat> {
    if are_ratios(ratios, before) and are_ratios(new_ratios, after) { ratios == new_ratios }
  } by {
    same_lowest(before, after, up, down, before.size)
    lowest = lowest_of_first(before, before.size)
    prove every i in 0..before.size { ratios[i] == new_ratios[i] } by {
      same_ratio(before[i], before[lowest], after[i], after[lowest], up, down)
      ratios[i].equals_by_value(new_ratios[i])
    }
  }
}
