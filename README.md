# onescale

Joins scores from old benchmarks through the machines that they share, and draws them on one
logarithmic speed scale, with whiskers, a staircase of record holders, a doubling time and the
scores that disagree most.

![The chart for examples/attic.csv, sifted](examples/attic-sifted.svg)

The machines and benchmarks in that example are invented, and one score is wrong on purpose.
`--sift` has set it aside. [Left in the fit](examples/attic.svg), it makes Juniper AT 46% too fast.

## Running it
Build it with `stet release -o out/onescale`. Then:

    out/onescale examples/attic.csv > chart.svg
    out/onescale examples/attic.csv --reference "Halden 60" --title "My attic" -o chart.svg
    out/onescale examples/attic.csv --sift > chart.svg
    out/onescale examples/attic.csv --from 1980 > chart.svg
    out/onescale examples/attic.csv --report

`--report` gives the figures as text, with each benchmark's conversion factor and the lines of the
scores that disagree. With no file, it reads standard input. It exits with 1 for bad scores, 2 for a
bad option or a file that it can't read, and 3 if it can't write.

The input is CSV, with a row for each score:

    machine,year,benchmark,score,better
    Ada,1970,Mix,10,higher
    Bea,1975,Mix,40,higher
    Bea,1975,Sieve,60,lower
    Cal,1980,Sieve,15,lower

Cal never met Ada, but comes out 16 times as fast, by way of Bea. `better` is `lower` for a time,
and may be left out if higher is better. Columns other than these and `aside` are ignored, but the
word `lower` alone in one is refused if no row gives that benchmark's `better`. **Times that aren't
marked at all are read as rates,** so the slowest machine would come out as the fastest.

Without `--reference`, the reference is the machine that ran the most benchmarks in the largest
linked group, going by the rows that the file doesn't set aside.

## Starting from a year
`--from 1980` shows only the machines of that year or later, and fits both axes to them. The chart
and the report say how many that is:

    Machines from 1980 on: 22 of 42.

The earlier machines stay in the fit, so speeds and whiskers on the scale don't change, and the
reference may be one that isn't shown. Each unlinked group is measured against its earliest machine
that's shown. The conversion factors, and the scores that disagree or are set aside, are those of
all years. If no machine on the scale is that late, it exits with 2.

The staircase and the doubling time are from the records that were set in the years shown. **A
record still has to beat the earlier machines that aren't shown.** So in the example the staircase
starts in 1982, since Juniper PC of 1981 is far slower than Borealis 1 of 1976.

## Setting scores aside
A score that's set aside has no say in the figures and links nothing, but it stays in sight. The
report lists each one, the chart lists up to ten, and its machine is marked ‡. Both say how far it
is from what the scores in use predict, and which records would differ with every row in use.

**By hand.** Add a column `aside`, and write a reason in it, such as `misprint`. Blank, `no`,
`false` and `0` keep a row in use. A machine with no score in use goes in the separate panel, and
can't be the reference.

**By rule.** `--sift` sets aside the score that disagrees most, with its copies, if it's beyond 4
standard errors. Then it fits the rest and looks again. It stops after 20, or at a tie, where
nothing can tell which of two scores is wrong, and says so. For the example, the report ends:

    Scores set aside:
    line 45: Juniper AT on Flintstone is 4.23× faster than the scores in use predict (sifted)

**Sifting can pick a sound score when several are wrong, and can't find a wrong one that nothing
checks.** Many wrong scores can also hide each other, and unlinked groups aren't sifted.

## Reading the chart
- **Speeds** come from one least-squares fit of the scores' logarithms, in which a score is a
  machine's speed times a benchmark's conversion factor.
- **A whisker** is a 95% range for the ratio to the reference. It grows along a chain of tests, and
  shrinks where several chains agree. Its size comes from how much the scores disagree, repeated
  runs included, together with a guess of 25% that matters when few of them check each other. It
  can't show a bias that a whole era's benchmarks share.
- **A hollow record** leads some machine from an earlier year by no more than the 95% range of that
  lead. That may be a slow-looking machine with a weak link. The report names the closest call.
- **The doubling time** is from a straight line through the record holders. Its range counts both
  their scatter and the weak links between them.
- **The scores that disagree** are each compared with a fit of all the others. One wrong score can
  drag its machine's other scores onto the list, so start at the top.

A million scores on 200 benchmarks take about 3 seconds and 650 MB, and on 1,000 or 2,000
benchmarks, 10 to 15 seconds. The fit's time grows with the cube of the number of machines or
benchmarks, whichever is smaller, and can be 20 seconds with 3,000 of each. A million machines with
a record in each of 9,999 years take about 6 seconds. That can be several times as long if most of
them nearly tie just below the records, and the reference is hundreds of tests away.

Sifting makes a new fit for each score that it takes. Taking 20 from a million on 200 benchmarks
takes about 10 seconds, or 25 if every machine ran every benchmark.

## What's proved
- **Units cancel.** Multiplying a benchmark's scores by any positive fraction changes no bit of the
  ratios that go into the fit. Reading the numbers, turning times into rates, and that the picture
  is then the same byte for byte, are only tested. If you round the converted scores, they're
  different scores.
- **Who is on the scale.** Of the machines that were read, those on the scale are exactly those that
  a chain of shared tests in use joins to the reference. Every other machine is in exactly one
  unlinked group. Each group goes into its fit with all of its own machines' scores in use and no
  others. Reading the rows into machines and scores, and drawing each group in the right panel, are
  only tested.
- **A named reference** is the one that's used, and is refused only if no machine has that name, or
  one that has it has no score in use. No such machine is ever the reference. Which spellings match,
  and the choice of a default, are only tested.
- **No row goes missing.** Each row that was read is in a fit, or else in the list of scores set
  aside that the report is given. That list has every row that's set aside, with its reason, and no
  other, and none of those rows goes into a fit. Reading `aside`, printing the list, and that the
  figures are those of the file without those rows, are only tested.
- **Each step of sifting,** given how many have been sifted and how many standard errors each
  disagreeing score is off, if those are finite. It picks a score only if that's beyond 4, leads
  every other by over a millionth, and isn't a 21st. It ends with no message exactly when none is
  beyond 4. The counting, and setting aside just that score and its copies, are only tested. That
  sifting took no machine off the scale is checked on every run.
- **The record holders** that the chart and the report are given follow these rules, for the fitted
  speeds on the scale:
  - Each beats every machine from an earlier year by more than one part in a million, so the
    staircase only rises.
  - Each is its year's fastest, and no year has two.
  - A year has one whenever any of its machines has such a lead.
  - They, and no other machines, are marked as holding a record.

  The first three are exact for logarithms that are rounded to billionths. For the speeds before
  that rounding, they hold to one part in 100 million, if all are within a factor of 10^434,000 of
  the reference. That the speeds are right, and drawing or printing them, are only tested.
- **Hollow and solid records,** for the fitted speeds and ranges. Each hollow record has a rival to
  name, which is from an earlier year and trails it by no more than that lead's 95% range. A solid
  record has none to name. If the speeds and whiskers are finite, no slower machine is missed as a
  rival, unless it trails by more than their two whiskers together. That the ranges are right, that
  none is wider than those two whiskers, and which of several rivals is named, are only tested.
- **Starting from a year** leaves the scale's fit and reference, its records and their rivals, and
  the lists of scores as they were. It's refused exactly when no machine on the scale is that late.
  The steps that the chart is given are just the records of that year or later, so each still beats
  every earlier machine, shown or not, as above. No unlinked group is lost, and one with a machine
  that late is measured against the first such in its list. The order of the groups, the count, the
  doubling time, and which rows and dots are printed or drawn, are only tested.
- **Saving.** Nothing is saved until the whole output has been made, and the check that `--out`
  isn't the input has passed. That check itself is only tested.

The proofs about answers cover the calls that return. Overflow, indexes, and that the machines are
in order of year are checked at run time.

## What's only tested
- **The fit and the whiskers,** against exact ratios, the conditions for least squares and figures
  worked out by hand. About 95% of whiskers hold the true speed in simulated collections. Rounding
  stays far below a record's margin, even with thousands of machines at the end of a chain.
- **Repeated runs.** Spreading them apart moves no speed and widens every whisker in their group,
  and equal ones give the whiskers of a single score.
- **Hollow records and their rivals,** against the whisker that a holder has when each earlier
  machine in turn is the reference.
- **The disagreements** and their standard errors, against a new fit that leaves out each score and
  its copies, and on both sides of the 1% limit.
- **Scores set aside.** The figures are the same bit for bit as without their rows. Their misses are
  compared with the speeds and conversion factors, and the records that depend on them with a run
  that uses every row.
- **Sifting,** against marking the worst score by hand over and over, and with other units and
  orders of rows.
- **`--from`,** against the rows and tooltips without it, a chart of a file that lacks the early
  machines, and runs with each unlinked group's first machine that's shown as the reference.
- **The doubling time** and its range, against figures worked out by hand.
- **Reading CSV,** including that no score is dropped, that invisible characters change nothing, and
  that a `lower` in the wrong column is refused.
- **The report, and all of the drawing.**
