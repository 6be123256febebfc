# onescale

Joins scores from old benchmarks through the machines that they share, and draws them on one
logarithmic speed scale, with whiskers, a staircase of record holders, a doubling time and the
scores that disagree most.

![The chart for examples/attic.csv](examples/attic.svg)

The machines and benchmarks in that example are invented, and one score is wrong on purpose.

## Running it
Build it with `stet release -o out/onescale`. Then:

    out/onescale examples/attic.csv > chart.svg
    out/onescale examples/attic.csv --reference "Halden 60" --title "My attic" -o chart.svg
    out/onescale examples/attic.csv --report

`--report` gives the figures as text, with each benchmark's conversion factor and the lines of the
scores that disagree. With no file, it reads standard input. It exits with 1 for bad scores, 2 for a
bad option or a file that it can't read, and 3 if it can't write.

The input is CSV, with a row for each score:

    machine,year,benchmark,score,better
    Ada,1970,Mix,10,higher
    Bea,1975,Mix,40,higher
    Bea,1975,Sieve,60,lower
    Cal,1980,Sieve,15,lower

Cal never met Ada, but comes out 16 times as fast, by way of Bea. `better` is `lower` for a time,
and may be left out if higher is better. Other columns are ignored. Without `--reference`, the
reference is the machine that ran the most benchmarks in the largest linked group.

## Reading the chart
- **Speeds** come from one least-squares fit of the scores' logarithms, in which a score is a
  machine's speed times a benchmark's conversion factor.
- **A whisker** is a 95% range for the ratio to the reference. It grows along a chain of tests, and
  shrinks where several chains agree. Its size comes from how much the scores disagree, together
  with a guess of 25% that matters when few of them check each other. It can't show a bias that a
  whole era's benchmarks share.
- **A hollow record** leads the one before it by less than the 95% range of that lead.
- **The doubling time** is from a straight line through the record holders. Its range counts both
  their scatter and the weak links between them.
- **The scores that disagree** are each compared with a fit of all the others. One wrong score can
  drag its machine's other scores onto the list, so start at the top.

A million scores take about 3 seconds and 550 MB. The fit's time grows with the cube of the number
of machines or benchmarks, whichever is smaller, and is about 4 seconds with 3,000 of each.

## What's proved
- **Units cancel.** Multiplying a benchmark's scores by any positive fraction changes no bit of the
  ratios that go into the fit. Reading the numbers, and that the picture is then the same byte for
  byte, are only tested. If you round the converted scores, they're different scores.
- **Groups.** Two machines are assigned to the same group exactly when a chain of shared tests joins
  them. Copying the groups out and drawing each in the right panel are only tested.
- **The staircase.** Given the fitted speeds, each record holder beats every machine from an earlier
  year by more than one part in a million. Any machine that does so holds its year's record, unless
  one from that year is at least as fast. The staircase only rises.

These cover the calls that return. Overflow and indexes are checked at run time.

## What's only tested
The fit, the whiskers (about 95% hold the true speed in simulated collections), the doubling time,
the disagreements, reading CSV, and all of the drawing.
