fn climb_speeds(machines: [(Int, F64)]) -> List<Size> {
  climb(machines.map(((year, speed)) => Point.of(year, speed.ln())))
}

expect climb([]).is_empty()

test "a tie isn't a record, even if rounding favors the later machine" {
  expect climb_speeds([(1970, 2.0), (1971, 2.0), (1972, 2.000000002), (1973, 2.001)]) == [0, 3]
}

test "a machine has to beat all earlier years, and not just the last" {
  expect climb_speeds([(1970, 9.0), (1971, 1.0), (1972, 5.0), (9999, 8.0)]) == [0]
}

test "only a year's fastest machine takes the record" {
  machines = [(1970, 2.0), (1970, 1.0), (1975, 3.0), (1975, 1.5), (1975, 5.0), (1975, 4.0)]
  expect climb_speeds(machines) == [0, 4]
  expect climb_speeds([(1970, 2.0), (1970, 2.0)]) == [0]
}

test "a lead has to be more than one part in a million" {
  speed = each(1e-300, 1.0, 1e300)
  expect climb_speeds([(1970, speed), (1971, speed * 1.00000099)]) == [0]
  expect climb_speeds([(1970, speed), (1971, speed * 1.00000101)]) == [0, 1]
}
