fn score(text: Str) -> Score { Score.parse(text) else panic("that's a score") }
fn log_ratios_of(texts: [Text]) -> List<F64> { log_ratios(texts.map(text => score(text))) }

test "every spelling of a number is the same score" {
  spelled = score(each("1500", "1500.0", "1500.", "+01500", "1.5e3", "1.5E+3", ".15e4", "15000e-1"))
  expect log_ratios([spelled, score("1500")]) == [0.0, 0.0]
  expect spelled.log().is_near(F64(1500).ln(), 1e-12)
}

test "only a positive number is a score" {
  text = each("", "0", "0.0", "-3", "fast", "1,500", "1e", "inf", "nan", "1e999", "1e-999", "0x10")
  expect Score.parse(text) is none
}

test "the largest ratio has a logarithm" {
  expect log_ratios_of(["1e308", "1e-308"])[0].is_near(616.0 * F64(10).ln(), 1e-9)
}

test "a shorter time is a higher rate" {
  (quick, slow) = (score("0.5").reciprocal(), score("4").reciprocal())
  expect slow.is_below(quick) and not quick.is_below(slow) and not slow.is_below(slow)
  expect log_ratios([quick, slow])[0].is_near(F64(8).ln(), 1e-14)
}

type Digits = Int where 1 <= it <= 1_000_000_000

test "a ratio is accurate, and has the same bits in any units" (
  a: Digits,
  b: Digits,
  factor: Digits,
  exponent: i8,
) {
  plain = log_ratios_of(["{a}", "{b}"])
  scaled = log_ratios_of(["{a * factor}e{exponent}", "{b * factor}e{exponent}"])
  expect (plain[0] - plain[1]).is_near((F64(a) / F64(b)).ln(), 1e-13)
  expect plain.map(log => log.bits()) == scaled.map(log => log.bits())
}
