# onescale

onescale is for a collector who has scores from many old benchmarks, none of which was run on every
machine. It joins the benchmarks through the machines that they share, and draws all the machines on
one logarithmic speed scale, with whiskers that show how sure each speed is.

![The chart for examples/attic.csv, sifted](examples/attic-sifted.svg)

The machines and benchmarks in that chart are invented, and one score is wrong on purpose. `--sift`
has set it aside. [Left in the fit](examples/attic.svg), it makes Juniper AT 46% too fast.

## Running it
These commands build the program and draw that chart:

    stet release -o out/onescale
    out/onescale examples/attic.csv --sift > chart.svg

The input is a CSV file with a row for each score. This one is examples/small.csv:

    machine,year,benchmark,score,better
    Ada,1970,Mix,10,higher
    Bea,1975,Mix,40,higher
    Bea,1975,Sieve,60,lower
    Cal,1980,Sieve,15,lower

`better` is `lower` for a time, and may be left out if higher is better. **All of a benchmark's
scores need the same units.** `--report` gives the figures as text, in place of the chart:

    out/onescale examples/small.csv --reference Ada --report

Cal never met Ada, but comes out 16 times as fast by way of Bea, and with a wider range:

    Speeds, where Ada is 1:
    Year  Machine  Speed  95% range
    1970  Ada          1
    1975  Bea          4  1.67 to 9.61
    1980  Cal         16  4.63 to 55.2

    Conversion factors, as the score for a speed of 1:
    Benchmark  Score  Better
    Mix           10  higher
    Sieve        240  lower

    Record holders:
    1970  Ada   1
    1975  Bea   4
    1980  Cal  16
    The record doubled every 30 months (95% range 21 to 54).

    Scores that disagree most:
    None, but no test checks another: no two chains of shared tests join the same machines.

With no file, the program reads standard input. It has these options:

- `--reference MACHINE` names the machine whose speed is 1.
- `--report` writes the figures as text.
- `--title TEXT` sets the chart's heading.
- `--out FILE`, or `-o FILE`, saves the output in place of printing it.
- `--from YEAR` shows only the machines of that year or later.
- `--sift` sets aside the scores that disagree too much to be believed.

It exits with 1 for bad scores, 2 for a bad option or a file that it can't read, and 3 if it can't
write.

## Reading the chart
- **Each dot** is a machine's speed, as a multiple of the reference's. The speeds come from one
  least-squares fit of the scores' logarithms, in which a score is a machine's speed times a
  benchmark's conversion factor.
- **A whisker** is a 95% range for that speed. It grows along a chain of tests, and shrinks where
  several chains agree.
- **The staircase** joins the record holders, which beat every machine from an earlier year.
- **A hollow record** leads some machine from an earlier year by no more than the 95% range of that
  lead. That may be a slow-looking machine with a weak link. The report names the closest call.
- **The doubling time** is from a straight line through the record holders. Its range counts both
  their scatter and the weak links between them.
- **A separate panel** has the machines that no chain of shared tests joins to the reference.
- **The scores that disagree** are each compared with a fit of all the others, and their machines
  are marked †. They stay in the fit. One wrong score can drag its machine's other scores onto the
  list, so start at the top.
- **The scores that are set aside** have no say in the figures, and their machines are marked ‡.

## What's proved
Each proof covers one step of the work. **Passing the right scores and options from one step to the
next is only tested.** So are reading the file, the speeds and ranges themselves, and all that's
printed or drawn.

- **Units cancel.** Multiplying all of a benchmark's scores by one positive number leaves the ratios
  between them exactly as they were, and the fit works from those. That the whole picture stays the
  same is only tested. If you round the converted scores, they're different scores.
- **Who is on the scale.** A machine is on it exactly when a chain of shared tests in use joins it
  to the reference. Every other machine is in exactly one unlinked group, and each group has all of
  its own machines' scores in use and no others. Keeping each score with its own benchmark, before
  the groups are formed, is only tested.
- **A named reference** is the one that's chosen, unless no machine has that name or it has no score
  in use. A machine with no score in use is never chosen. Which spellings match, the choice of a
  default, and keeping the same reference after sifting, are only tested.
- **No row goes missing.** Each row that was read is in a fit or in the list of scores set aside,
  and each row that the file sets aside is in that list. That a listed row has no say in the final
  figures is only tested, and so is reading each of the file's lines as a row.
- **Which score is sifted next.** Going by the standard errors that were worked out, a score is
  picked only if it's beyond 4, leads every other by over a millionth, and isn't a 21st. Sifting
  finds nothing left to do exactly when none is beyond 4. Counting, setting aside just that score
  and its copies, and saying why sifting stopped, are only tested. That it took no machine off the
  scale is checked on every run.
- **Record holders.** These hold for the fitted speeds on the scale, to within a rounding of one
  part in 100 million:
  - Each beats every machine from an earlier year by more than one part in a million.
  - Each is its year's fastest, and no year has two.
  - A year has one whenever any of its machines has such a lead.
  - No other machine is marked as holding a record.
- **Hollow and solid records.** Going by the fitted speeds and ranges, a hollow record has a rival:
  a machine from an earlier year that trails it by no more than that lead's 95% range. A solid
  record has no rival among the machines that trail it by at most their two whiskers together. That
  none further behind can be a rival, and which of several is named, are only tested.
- **Starting from a year** changes no speed, range, record or rival on the scale, and neither list
  of scores. It's refused exactly when no machine on the scale is that late. The staircase keeps
  just the records of that year or later, so each still beats every earlier machine, shown or not.
  Each unlinked group with a machine that late is measured against the first such in its list. The
  order of the groups and of their machines, the count and the doubling time are only tested.
- **The record before that year** is the latest that isn't shown, and there is one exactly when a
  machine on the scale isn't shown. That the chart names it, with its speed, is only tested.
- **Saving.** Nothing is saved until the whole output has been made, and the check that `--out`
  holds no scores has passed. That check itself is only tested.

The proofs assume that the figures are finite, and that speeds are within a factor of 10^434,000 of
the reference. They don't rule out a crash: overflow, indexes, and that the machines on the scale
are in order of year are checked as the program runs.

## What's only tested
- **The fit and the whiskers** are compared with exact ratios, the conditions for least squares and
  figures worked out by hand. About 95% of whiskers hold the true speed in simulated collections.
  Rounding stays far below a record's margin, even with thousands of machines at the end of a chain.
- **Repeated runs** move no speed when they're spread apart, and widen every whisker in their group.
  Equal ones give the whiskers of a single score.
- **Hollow records and their rivals** are compared with the whisker that a holder has when each
  earlier machine in turn is the reference.
- **The disagreements** and their standard errors are compared with a new fit that leaves out each
  score and its copies, and are tried on both sides of the 1% limit.
- **Scores set aside** leave the figures the same, bit for bit, as without their rows. Their misses
  are compared with the speeds and conversion factors, and the records that depend on them with a
  run that uses every row.
- **Sifting** is compared with marking the worst score by hand over and over, and is tried with
  other units and orders of rows.
- **`--from`** is compared with the rows and tooltips without it, a chart of a file that lacks the
  early machines, and runs with each unlinked group's first machine that's shown as the reference.
- **The doubling time** and its range are compared with figures worked out by hand.
- **Reading CSV** drops no score, even among ditto marks. Invisible characters change nothing, a
  `lower` in the wrong column is refused, and ignored columns are named.
- **The files that `--out` keeps** are compared with those that the program reads, with first rows
  in any order and spelling.
- **The report and the chart** are read back and checked.

## Details and limits

### What a whisker can't show
A whisker's size comes from how much the scores disagree, repeated runs included, together with a
guess of 25% that matters when few of them check each other.

- **A bias that a whole era's benchmarks share** doesn't show at all.
- **One test under two names,** such as Dhrystones and DMIPS, vouches for itself and narrows the
  whiskers. Enter only one.
- **A group of linked machines shares one scatter,** so many scores that agree also narrow a link
  that nothing checks.

### The reference
Without `--reference`, the reference is the machine that ran the most benchmarks in the largest
linked group, going by the rows that the file doesn't set aside.

### Columns
The first row has to name `machine`, `year`, `benchmark` and `score`, and may name `better` and
`aside`. Other columns are ignored, even one of units, but the word `lower` alone in one is refused
if no row gives that benchmark's `better`. **Times that aren't marked at all are read as rates,** so
the slowest machine would come out as the fastest.

A run that succeeds names each ignored column that has any text below its heading, on standard
error. A blank heading goes by its place:

    onescale: ignored columns: direction, column 6, source

**That's only a notice.** Nothing is guessed from such a column, so `lower is better` under
`direction` has no effect, and nor does `misprint` under `set aside`. Write `lower` under `better`,
and the reason under `aside`. The chart and the report don't repeat the notice.

### Ditto marks
**Ditto marks aren't understood.** CSV takes all that's between two `"` as one cell. So a row that
runs over several lines is refused if two of them each have enough commas for a whole row, quoted or
not. That can refuse a real note with many commas, which then has to go on one line. If just one
line has that many, it's read as one row with a note, so **the check can miss a ditto mark** in a
row that's also short of a cell.

A machine or benchmark that's named just `"` is refused too. Other ways to write it, such as `”`,
`''` or `ditto`, are taken as names, and under `aside`, a spreadsheet's `"` is a reason like any
other.

### Setting scores aside
A score that's set aside has no say in the figures and links nothing, but it stays in sight. The
report lists each one, the chart lists up to ten, and its machine is marked ‡. Both say how far it
is from what the scores in use predict, and which records would differ with every row in use.

**By hand.** Add a column `aside`, and write a reason in it, such as `misprint`. Blank, `no`,
`false` and `0` keep a row in use. A machine with no score in use goes in the separate panel, and
can't be the reference.

**By rule.** `--sift` sets aside the score that disagrees most, with its copies, if it's beyond 4
standard errors. Then it fits the rest and looks again. It stops after 20, or at a tie, where
nothing can tell which of two scores is wrong, and says so. For examples/attic.csv, the report ends:

    Scores set aside:
    line 45: Juniper AT on Flintstone is 4.23× faster than the scores in use predict (sifted)

**Sifting can pick a sound score when several are wrong, and can't find a wrong one that nothing
checks.** Many wrong scores can also hide each other, and unlinked groups aren't sifted.

### Starting from a year
`--from 1980` shows only the machines of that year or later, and fits both axes to them. The chart
and the report say how many that is, as here for examples/attic.csv:

    Machines from 1980 on: 22 of 42.

The earlier machines stay in the fit, so speeds and whiskers on the scale don't change, and the
reference may be one that isn't shown. Each unlinked group is measured against its earliest machine
that's shown. The conversion factors, the chart's count of machines joined by benchmarks, and all
that's said of scores that disagree or are set aside, are those of all years. If no machine on the
scale is that late, the program exits with 2.

The staircase and the doubling time are from the records that were set in the years shown. **A
record still has to beat the earlier machines that aren't shown.** So in the example the staircase
starts in 1982, since Juniper PC of 1981 is far slower than Borealis 1 of 1976. An earlier machine
can also make a record hollow. If any machine on the scale is earlier, the chart names the last
record holder before that year, above the plot:

    Record before 1980: Borealis 1 (1976), 31×.

### Saving with `--out`
`--out` exits with 2, and leaves the file alone, if it's the input, has the same bytes as the input,
or has a first row that names `machine`, `year`, `benchmark` and `score`. Those are matched as on
reading, and the later lines don't matter. Nor do a repeated column, a stray quote, bytes that
aren't UTF-8 or lines that end in CR alone. A file that can't be read is left alone too, with 3, and
a run that fails leaves any old output as it was.

Any other file is replaced. **That includes scores with a title above their headings, with one of
the four misspelled, with semicolons for commas, or in UTF-16.** Pipes and devices are written
without a look, and nothing can protect a file from the shell's `>`. A first row is read whole, so
replacing 200 MB that has no line break takes about 7 seconds.

### Long names
A long name of a machine or benchmark loses its middle, as in "Hewlett-Packa…700 Model 735", and
pointing at it shows it whole. Names that differ only in the middle can still look the same, and a
printed chart has nothing to point at, so use `--report`, which shortens nothing. A long title or
reason loses its end.

### Large files
A million scores on 200 benchmarks take about 3 seconds and 650 MB, and on 1,000 or 2,000
benchmarks, 10 to 15 seconds. The fit's time grows with the cube of the number of machines or
benchmarks, whichever is smaller, and can be 20 seconds with 3,000 of each. A million machines with
a record in each of 9,999 years take about 6 seconds. That can be several times as long if most of
them nearly tie just below the records, and the reference is hundreds of tests away.

Sifting makes a new fit for each score that it takes. Taking 20 from a million on 200 benchmarks
takes about 10 seconds, or 25 if every machine ran every benchmark.
