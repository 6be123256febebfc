import ./collection { Collection }
import ./samples { header }

// Every machine in these rows has to be a step.
fn growth_of(rows: Str, reference: Size = 0) -> Growth? {
  scale = Scale(Collection.read(header + rows), reference)
  Growth.of(scale, List.filled_by(scale.group.machines.size, machine => machine))
}

test "one step has no doubling time, and two have no range" {
  expect describe(growth_of("A,1970,X,1"))
    == "A doubling time needs records from two different years"
  expect describe(growth_of("A,1970,X,1\nB,1980,X,4"))
    == "The record doubled every 5 years (from only two steps, so with no range)"
}

// The slope is ln 4 / 3, give or take 2.776 × ln 1.25 / the root of 18.
test "steps that lie on a line still have the uncertainty of their links" {
  expect describe(growth_of("A,1970,X,1\nB,1973,X,4\nC,1976,X,16", reference: each(0, 1, 2)))
    == "The record doubled every 18 months (95% range 14 to 26)"
}

test "a chain of tests gives a wider range than one test that all share" {
  shared = growth_of("A,1970,X,1\nB,1973,X,4\nC,1976,X,16")?.margin else panic("three steps")
  chained =
    growth_of("A,1970,X,1\nB,1973,X,4\nB,1973,Y,4\nC,1976,Y,16")?.margin else panic("three steps")
  expect chained.is_near(shared * F64(2).sqrt(), 1e-9)
}

test "steps that scatter widely leave the range open" {
  expect describe(growth_of("A,1970,X,1\nB,1971,X,900\nC,1972,X,1024"))
    == "The record doubled every 2.4 months (95% range 0.3 or more)"
}
