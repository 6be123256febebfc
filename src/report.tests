import ./collection { Collection }
import ./samples { header }

// Each of Cal's runs is ln 4 off the other, and a standard error is ln 1.25 × the root of 2.
test "the report marks a doubtful record, and has every disagreement and unlinked group" {
  rows = """
    Ada,1970,Mix,1
    Bea,1975,Mix,10
    Cal,1980,Mix,10
    Cal,1980,Mix,40
    Dot,1960,Payroll,1
    Eve,1961,Payroll,3
    Fay,1990,Sieve,1
    """
  expect write(Survey.of(Collection.read(header + rows), "Bea")) == """
    Speeds, where Bea is 1:
    Year  Machine  Speed  95% range
    1970  Ada        0.1  0.0416 to 0.24
    1975  Bea          1
    1980  Cal          2  0.833 to 4.8

    Conversion factors, as the score for a speed of 1:
    Benchmark  Score  Better
    Mix           10  higher

    Record holders:
    1970  Ada  0.1
    1975  Bea    1
    1980  Cal    2  too close to call
    The record doubled every 28 months (95% range 5.6 or more).

    Scores that disagree most:
    line 4: Cal on Mix is 4× slower than the other scores predict (4.4 standard errors)
    line 5: Cal on Mix is 4× faster than the other scores predict (4.4 standard errors)

    Not linked to the reference. Speeds, where Dot is 1:
    Year  Machine  Speed  95% range
    1960  Dot          1
    1961  Eve          3  1.25 to 7.2

    Not linked to the reference. Speeds, where Fay is 1:
    Year  Machine  Speed  95% range
    1990  Fay          1

    """
}

test "the report doesn't say that every score agrees when an unlinked one is 100 times off" {
  agreeing = "A,1970,X,1\nA,1970,Y,1\nB,1971,X,2\nB,1971,Y,2\n"
  unlinked = "P,1980,U,1\nP,1980,V,1\nQ,1981,U,1\nQ,1981,V,100\n"
  written = write(Survey.of(Collection.read(header + agreeing + unlinked), "A"))
  expect written.contains("\nNone in the reference's group: every score that can be checked is")
}
