# Notes

## Open questions
- **Can one year have two record holders?** SPEC.md says when a machine may join the staircase, and
  not that it must. Only a year's fastest machine joins, and of an exact tie, only one.
- **Must a record holder beat the machines in the separate panel?** Nothing can compare them, so
  they neither hold a record nor block one.

## Rules that must always hold
1. Changing a benchmark's units never changes the picture.
2. A machine is on the speed scale exactly when a chain of shared tests joins it to the reference.
   Every other machine is in the separate panel, and has no effect on the scale.
3. A machine joins the staircase only if it beats every machine from an earlier year. A tie isn't
   enough.
4. The speeds are those that fit all the scores best. If the scores agree, the speeds are their
   exact ratios.
5. A weaker link to the reference gives a wider whisker, and only the reference has none.
6. No score is dropped or guessed at. A row that can't be used stops the run, and its line is named.
