# Notes

## Rules that must always hold
1. Changing a benchmark's units never changes the picture.
2. A machine is on the speed scale exactly when a chain of shared tests joins it to the reference.
   Only scores in use make links. Every other machine is in the separate panel, and has no effect on
   the scale. `--from` leaves the earlier machines out of sight in both, but they still make links.
3. A machine joins the staircase only if it beats every machine from an earlier year, shown or not.
   A tie isn't enough.
4. The speeds are those that fit all the scores in use best. If those agree, the speeds are their
   exact ratios.
5. A weaker link to the reference gives a wider whisker, and only the reference has none.
6. No score is dropped or guessed at. Every line that's written as a whole row is in use, is listed
   in the report as set aside, or stops the run. A faulty row stops the run, even if it's set aside,
   and its line is named. A row of several lines, of which just one has a whole row's commas, is one
   row with a note.
7. A solid record beats every machine on the scale from an earlier year, shown or not, by more than
   the 95% range of that lead.
8. Spreading repeated runs further apart about the same geometric mean moves no speed, and widens
   every whisker in their group. Runs that are all equal give the whiskers of a single score.
9. A score set aside has no say. Speeds, whiskers, records, the doubling time and disagreements are
   those of the file without its row, given the same reference and `better`.
10. Sifting never takes a machine off the scale, and picks the same scores whatever the units or the
    order of rows.
11. A machine on the scale has the same speed and range with `--from` as without it.
12. `--out` never replaces a file that the program could read as scores.

## Other rules
- Names match whatever their case, extra spaces and invisible characters, and are shown as they
  were first written. "VAX 11" and "VAX11" are two names.
- A column's name is matched in the same way. Ignored columns may share a name, but two with a name
  that the program reads are refused.
- Spaces and invisible characters alone are no text, in a heading or below it. Text in a row that's
  set aside still gets its ignored column named, and a heading that's repeated is named each time.
- In the first row, a whole row's commas are one fewer than its own cells, and at least three. A
  quote that may be joining rows is reported in place of that row's other faults, but one that's
  never closed is reported as that.
- A machine has one year, a whole number from 1 to 9999, and rows that differ on it are refused.
- A score is above 0, within the range of a 64-bit float, and has at most 5,000 digits. Any other
  is refused with one message, that it has to be a number above 0.
- One row is enough to give a benchmark's `better`, and rows that contradict it are refused.
- If no row gives a benchmark's `better`, and one of its rows has just the word `lower` in an
  ignored column, the file's first such line is refused. The word is matched as under `better`. A
  column with a blank heading is ignored, and a longer note, such as "lower clock", stops nothing.
- Repeated scores for one machine and benchmark count once, at their geometric mean, so they're no
  stronger a link than one score. Each can still be listed as disagreeing. Equal ones are taken as
  copies: they can't vouch for each other, and only the first is listed.
- A copied row counts in that mean, since it could be a real rerun. So runs of 2, 2 and 8 give 3.2
  and not 4, and a copy can move a speed and the whiskers.
- In the scatter, each of n repeated runs counts as 1/n of a score, copies included. So the squared
  misfits gain the mean of the runs' squared distances from their own mean, as logarithms. Repeats
  add no cross-check. A score that disagrees is judged by the scatter without it and its copies.
- The order of the rows doesn't change the picture, apart from which spelling of a name it shows.
- A tie for the default reference goes to the earliest group or machine, and then by name.
- The picture shows no raw score or conversion factor, since those have units.
- At most five scores are listed as disagreeing, all from the reference's group, and none that's
  within 1% of its prediction, which means a factor of 1.01 or less either way. They stay in
  the fit. Unlinked groups aren't searched or sifted, so a wrong score there shows only as a wide
  range.
- Any text under `aside` sets its row alone aside, and not its copies, unless it's `no`, `false` or
  `0`, matched as names are. It's tidied as a name is. The row's `better` and spellings still count.
- The default reference is chosen from the rows in use before sifting. A machine with no score in
  use is an unlinked group of its own, and naming it as the reference exits with 2. A file with no
  score in use exits with 1.
- Sifting takes the score that disagrees most, with its copies, while that's beyond 4 standard
  errors. A score within 1% of its prediction doesn't disagree, so it's neither sifted nor the
  runner-up. With a score still beyond 4, sifting stops after 20, not counting copies, or else if
  the runner-up is within a millionth of a standard error.
- A score set aside is compared with the final fit, by the same 1% limit. It can't be checked unless
  its machine and its benchmark are both in the reference's group.
- The records that depend on what's set aside are those held now or with every row in use, but not
  both, for the same reference. They go by year and then name. A hollow record counts as held.
- The chart lists ten scores set aside at most, by machine's year and name, then benchmark, then
  slowest first if they can be checked, then reason. Each copy counts as a score there, and in the
  line above the plot. With `--sift`, that line has the count even if it's 0. Long names and reasons
  are shortened in that panel, but its list of records wraps, so that it leaves none out. A name in
  that list is shortened only if one of its words is wider than the panel.
- Only a year's fastest machine can hold its record, and of an exact tie, only one.
- Unlinked machines neither hold a record nor block one.
- The report says that a hollow record is "too close to call against" the earlier machine for which
  the lead is the smallest share of its range, both as logarithms. Shares within a billionth are a
  tie, which goes to the earliest machine, and then by name. The record's own year doesn't count.
- A doubling time needs two record holders, and its range needs three.
- The separate panel shares the year axis, so an unlinked machine that's shown can widen that axis.
  Each of its groups is measured against its own earliest machine that's shown, and they go in that
  machine's order, by year and then name. A group with none shown is left out. A band names all of
  its group's benchmarks, and gives speeds only if it shows two machines or more. If they don't fit
  on its line, long names are shortened, any that are left over become "…", and a tooltip has all.
- `--from` takes a whole number from 1 to 9999. Anything else exits with 2, as does a year that's
  later than every machine on the scale, even if an unlinked one is that late.
- With `--from`, the report and the chart count the machines shown and those in the file, linked or
  not. The chart's count of machines joined by benchmarks is still that of the whole fit. The
  conversion factors and the scores that disagree or are set aside are still those of all years, as
  are their closing lines.
- With `--from`, the staircase starts at the first record that's shown, and the doubling time is
  from the records shown. If there are none, the report says so.
- Machines of one year are moved slightly sideways if their whiskers would overlap. There are three
  places, so four or more can still cover each other.
- A name with no room is left to its dot's tooltip, and the chart says how many were. With over 100
  machines in the plot, only the reference, the record holders, those that disagree and those with a
  score set aside are named. † and ‡ follow a name in that order, and aren't in its tooltip.
- A failed run leaves an old output alone. `--out` is checked before the scores are, so its refusal
  comes first.
