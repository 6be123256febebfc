# Notes

## Rules that must always hold
1. Changing a benchmark's units never changes the picture.
2. A machine is on the speed scale exactly when a chain of shared tests joins it to the reference.
   Only scores in use make links. Every other machine is in the separate panel, and has no effect on
   the scale.
3. A machine joins the staircase only if it beats every machine from an earlier year, shown or not.
   A tie isn't enough.
4. The speeds are those that fit all the scores in use best. If those agree, the speeds are their
   exact ratios.
5. A weaker link to the reference gives a wider whisker, and only the reference has none.
6. No score is dropped or guessed at. Every line that's written as a whole row is in use, is listed
   in the report as set aside, or stops the run. A faulty row stops the run, even if it's set aside,
   and its line is named. A row of several lines, of which just one has a whole row's commas, is one
   row with a note.
7. A solid record beats every machine on the scale from an earlier year, shown or not, by more than
   the 95% range of that lead.
8. Spreading repeated runs further apart about the same geometric mean moves no speed, and widens
   every whisker in their group. Runs that are all equal give the whiskers of a single score.
9. A score set aside has no say. Speeds, whiskers, records, the doubling time and disagreements are
   those of the file without its row, given the same reference and `better`.
10. Sifting never takes a machine off the scale, and picks the same scores whatever the units or the
    order of rows.
11. `--from` leaves the earlier machines out of sight, on the scale and in the separate panel, but
    they still make links. A machine on the scale has the same speed and range as without it.
12. `--out` never replaces a file that the program could read as scores.

## Other rules

### Reading the file
- Names of machines, benchmarks and columns match whatever their case, extra spaces and invisible
  characters, and are shown as they were first written. "VAX 11" and "VAX11" are two names.
- Ignored columns may share a name, and are then named each time, but two columns with a name that
  the program reads are refused. Spaces and invisible characters alone are no text, in a heading or
  below it. Text in a row that's set aside gets its ignored column named too.
- In the first row, a whole row's commas are one fewer than its own cells, and at least three. A
  quote that may be joining rows is reported in place of that row's other faults, but one that's
  never closed is reported as that.
- A machine has one year, a whole number from 1 to 9999, and rows that differ on it are refused.
- A score is above 0, within the range of a 64-bit float, and has at most 5,000 digits. Any other is
  refused with one message, that it has to be a number above 0.
- One row is enough to give a benchmark's `better`, and rows that contradict it are refused. If none
  gives it, the file is refused at its first `lower` that would be lost, even under a blank heading.
  The word is matched as under `better`, and a longer note, such as "lower clock", stops nothing.
- `--out` is checked before the scores are, so its refusal comes first.

### The figures
- Repeated scores for one machine and benchmark count once, at their geometric mean, so they're no
  stronger a link than one score, and add no cross-check. In the scatter, each of n runs counts as
  1/n of a score. A copied row counts in both, since it could be a real rerun, so runs of 2, 2 and 8
  give 3.2 and not 4. Each run can be listed as disagreeing, but equal ones are taken as copies:
  only the first is listed, and it's judged by the fit and the scatter without any of them.
- A tie for the default reference goes to the earliest group or machine, and then by name.
- Unlinked machines neither hold a record nor block one.
- The report says that a hollow record is "too close to call against" the earlier machine for which
  the lead is the smallest share of its range, both as logarithms. Shares within a billionth are a
  tie, which goes to the earliest machine, and then by name. The record's own year doesn't count.
- A doubling time needs two record holders, and its range needs three.
- At most five scores are listed as disagreeing, all from the reference's group, so a wrong score in
  an unlinked group shows only as a wide range. A score within 1% of its prediction, which means a
  factor of 1.01 or less either way, doesn't disagree, so it isn't listed, sifted or a runner-up.
- `--from` takes a whole number from 1 to 9999, and anything else exits with 2. So does a year that
  only unlinked machines reach. Its count of the machines shown and of those in the file takes in
  unlinked ones. If no record was set in the years shown, the report says so.

### Scores set aside
- A reason sets aside just its own row, and not its copies. Text under `aside` is tidied and matched
  as names are. The row's `better` and spellings count as any row's do.
- A machine with no score in use is an unlinked group of its own, and naming it as the reference
  exits with 2. A file with no score in use exits with 1.
- Sifting's limit of 20 doesn't count copies, and is the reason given if there's a tie as well. A
  tie is a runner-up within a millionth of a standard error. Neither is mentioned unless a score is
  still beyond 4.
- A score set aside is compared with the final fit, by the same 1% limit. It can't be checked unless
  its machine and its benchmark are both in the reference's group.
- The records that depend on what's set aside are those held now or with every row in use, but not
  both, for the same reference. They go by year and then name. A hollow record counts as held.

### The chart
- The order of the rows doesn't change the picture, apart from which spelling of a name it shows.
- The picture shows no raw score or conversion factor, since those have units.
- Machines of one year are moved slightly sideways if their whiskers would overlap. There are three
  places, so four or more can still cover each other.
- A name with no room is left to its dot's tooltip, and the chart says how many were. With over 100
  machines in the plot, only the reference, the record holders, those that disagree and those with a
  score set aside are named. † and ‡ follow a name in that order, and aren't in its tooltip.
- The separate panel shares the year axis, so an unlinked machine that's shown can widen that axis.
  Its groups go in the order of their earliest machines that are shown, by year and then name, and
  one with none shown is left out. A band gives speeds only if it shows two machines or more. It
  names all of its group's benchmarks. If they don't fit on its line, long names are shortened, any
  that are left over become "…", and a tooltip has all.
- The chart's ten scores set aside go by machine's year and name, then benchmark, then slowest first
  if they can be checked, then reason. Each copy counts as a score there, and in the line above the
  plot. With `--sift`, that line has the count even if it's 0.
- Long names and reasons are shortened in that panel, and a line has no tooltip if its reason gives
  "MACHINE on BENCHMARK" whole. The panel's list of records wraps, so that it leaves none out. A
  name in that list is shortened only if one of its words is wider than the panel.
