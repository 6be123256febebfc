fn climb_speeds(machines: [(Int, F64)]) -> Staircase {
  climb(machines.map(((year, speed)) => Point.of(year, speed.ln())))
}

expect climb([]) == Staircase { holders: [], steps: [] }

test "a tie isn't a record, even if rounding favors the later machine" {
  expect climb_speeds([(1970, 2.0), (1971, 2.0), (1972, 2.000000002), (1973, 2.001)]).holders
    == [0, 3]
}

test "a machine has to beat all earlier years, and not just the last" {
  expect climb_speeds([(1970, 9.0), (1971, 1.0), (1972, 5.0), (9999, 8.0)]).holders == [0]
}

test "a year's machines don't compete, and the fastest of them tops the step" {
  found =
    climb_speeds([(1970, 2.0), (1970, 1.0), (1975, 3.0), (1975, 1.5), (1975, 5.0), (1975, 4.0)])
  expect found == Staircase { holders: [0, 1, 2, 4, 5], steps: [0, 4] }
}
