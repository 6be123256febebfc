// Student's t distribution.

const first_quantiles = [12.7062, 4.3027, 3.1824, 2.776445]

// Returns how many standard errors each side of an estimate make a 95% range, if the error was
// estimated with this many degrees of freedom.
pub fn reach_95(freedom: Size) -> F64 {
  require freedom > 0

  if freedom <= first_quantiles.size { return first_quantiles[freedom - 1] }

  // This is the series in Abramowitz and Stegun, 26.7.5, worked out at the normal 97.5% point.
  x = 1.0 / F64(freedom)
  1.959964 + x * (2.372271 + x * (2.822499 + x * (2.555850 + x * 1.589534)))
}

test "it matches a printed table" {
  (freedom, printed) =
    each((1, 12.706), (2, 4.303), (3, 3.182), (4, 2.776), (5, 2.571), (10, 2.228), (120, 1.980))
  expect reach_95(freedom).is_near(printed, 0.001)
}

// With no cross-checks, a speed of 3 reaches 7.20505, which four decimals would show as 7.2.
expect reach_95(4).is_near(2.7764451, 1e-6)
