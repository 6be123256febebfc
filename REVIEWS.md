# Reviews

## 2027-01-09, at 24a7aa5
**No bug found.**

### What I tried
- 10,000 random files against a separate least-squares model, with ties, copies, misprints, times,
  `aside`, `--sift`, `--from` and `--reference` mixed. Every section of the report matched, and so
  did the chart's dots and records. The one difference was a range's end of 102.54, printed as 102.
  Other units and orders of rows gave the same chart, byte for byte.
- 3,000 files with odd Unicode, markup and scores from 1e-300 to 1e300: no panic and no bad XML.
- Odd numbers, years and line ends, a file given twice, and the output piped back in.
- `--out` by way of links, standard input, a named pipe, and after a failed run.
- Five shapes of a million scores, which took 2 to 15 s each, but for the sifting in 8 below.
- Four slips in a scratch copy, which all the claims still passed: a sifted row left in the fit,
  `--reference` ignored, all benchmarks taken as one, and sifting's reason for stopping lost. The
  program has none of them, but README.md called each of those rules proved.

### For the owner to decide
Each of these is valid CSV or is documented, but could hurt a user. The worst come first.

1. **Ditto marks swallow rows without a word.** CSV reads the two `"` below as one note of two
   lines. So Cal, the fastest, is nowhere in the output, and Dot gets a record. Should a cell that
   holds what looks like a whole row be refused?

       machine,year,benchmark,score,source
       Ada,1970,Mix,10,Byte
       Bea,1975,Mix,40,"
       Cal,1980,Mix,160,"
       Dot,1985,Mix,100,advert

2. **A filtered input can be overwritten.** `grep -v Juniper s.csv | onescale -o s.csv` exits with
   0, and replaces the scores with the chart. Should `--out` refuse any file of scores?
3. **A column that's nearly right is ignored.** With `lower is better` under `direction`, times of
   60 for Ada and 15 for Bea make Bea 0.25, and not 4. With `misprint` under `set aside`, the row
   stays in use and can hold a solid record. Should the output name the columns that it ignored?
4. **`--from` can leave no staircase,** which is NOTES.md's open question. Take a machine of 1976
   at 1,000, and three of 1981, 1984 and 1987 at 1, 4 and 16. `--from 1980` gives no record and no
   doubling time. The report says why, but the chart says only "A doubling time needs records from
   two different years". Should records start afresh, or the chart name the machine to beat?
5. **Sifting can keep the wrong scores.** Take 20 machines that agree exactly on three tests.
   - Make two of one machine's scores 10 and 11 times too high. Its sound score is sifted, and its
     speed is given as 42, with a range of 36.8 to 47.8, where the truth is 4.
   - Make one score 10 times too high on each of two machines, on different tests. Neither is
     sifted, since they tie at 6.4 standard errors, though both are plainly wrong. It does say so.
6. **An unlinked group's misprint is never listed.** One score that's 100 times too high, among
   three machines on three tests, gives 9.28 for a speed of 2. Only the wide range shows it.
7. **A copied row moves a speed.** Runs of 2, 2 and 8 give 3.17, and not 4. The owner has settled
   this already.
8. **Thousands of benchmarks take minutes.** 30,000 scores from 6,000 machines on 6,000 benchmarks
   took 200 s. Sifting a million scores on 1,000 benchmarks took 84 s. Both shared the machine with
   two other runs.
