import ./samples { header, read_csv }

// Every machine in these rows has to be a record holder.
fn growth_of(rows: Str, reference: Size = 0) -> Growth? {
  scale = Scale(read_csv(header + rows), reference)
  Growth.of(scale, List.filled_by(scale.group.machines.size, machine => machine))
}

test "one step has no doubling time, and two have no range" {
  expect describe(growth_of("A,1970,X,1"))
    == "A doubling time needs records from two different years"
  expect describe(growth_of("A,1970,X,1\nB,1980,X,4"))
    == "The record doubled every 5 years (from only two steps, so with no range)"
}

// The slope is ln 4 / 3, give or take 2.776 × ln 1.25 / the root of 18.
test "steps that lie on a line still have the uncertainty of their links" {
  expect describe(growth_of("A,1970,X,1\nB,1973,X,4\nC,1976,X,16", reference: each(0, 1, 2)))
    == "The record doubled every 18 months (95% range 14 to 26)"
}

test "a chain of tests gives a wider range than one test that all share" {
  shared = growth_of("A,1970,X,1\nB,1973,X,4\nC,1976,X,16")?.margin else panic("three steps")
  chained =
    growth_of("A,1970,X,1\nB,1973,X,4\nB,1973,Y,4\nC,1976,Y,16")?.margin else panic("three steps")
  expect chained.is_near(shared * F64(2).sqrt(), 1e-9)
}

test "steps that scatter widely leave the range open" {
  expect describe(growth_of("A,1970,X,1\nB,1971,X,900\nC,1972,X,1024"))
    == "The record doubled every 2.4 months (95% range 0.3 or more)"
}

test "a doubling time is in months up to three years, and a single one has no number" {
  (rows, period) =
    each(("B,1971,X,4096", "month"), ("B,1973,X,2.05", "35 months"), ("B,1973,X,1.95", "3.1 years"))
  expect describe(growth_of("A,1970,X,1\n" + rows))
    .starts_with("The record doubled every {period} (")
}

// In doublings, the speeds are 0, 2, 2 and 4, which miss their line by 0.2, 0.6, 0.6 and 0.2. The
// years' squares about their mean add up to 5.
test "the range counts both the steps' scatter and their links" {
  line =
    growth_of("A,1970,X,1\nB,1971,X,4\nC,1972,X,4.000001\nD,1973,X,16") else panic("four steps")
  doubling = F64(2).ln()
  from_scatter = 4.3027 * doubling * (F64(0.8) / 2.0 / 5.0).sqrt()
  from_links = 2.7764 * F64(1.25).ln() / F64(5).sqrt()
  expect line.per_year.is_near(1.2 * doubling, 1e-6)
  expect line.margin is some(margin) and margin.is_near(from_scatter.hypot(from_links), 1e-5)
  expect line.speed_in(1970.0).is_near(0.2 * doubling, 1e-6)
  expect line.year_of(3.8 * doubling).is_near(1973.0, 1e-5)
}
