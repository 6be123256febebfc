# Reviews

## 2027-01-09, at 24a7aa5
**No bug found.**

### What I tried
- 10,000 random files against a separate least-squares model, with ties, copies, misprints, times,
  `aside`, `--sift`, `--from` and `--reference` mixed. Every section of the report matched, and so
  did the chart's dots and records. The one difference was a range's end of 102.54, printed as 102.
  Other units and orders of rows gave the same chart, byte for byte.
- 3,000 files with odd Unicode, markup and scores from 1e-300 to 1e300: no panic and no bad XML.
- Odd numbers, years and line ends, a file given twice, and the output piped back in.
- `--out` by way of links, standard input, a named pipe, and after a failed run.
- Five shapes of a million scores, which took 2 to 15 s each, but for the sifting in 8 below.
- Four slips in a scratch copy, which all the claims still passed: a sifted row left in the fit,
  `--reference` ignored, all benchmarks taken as one, and sifting's reason for stopping lost. The
  program has none of them, but README.md called each of those rules proved.

### For the owner to decide
Each of these is valid CSV or is documented, but could hurt a user. The worst come first.

1. **Ditto marks swallow rows without a word.** CSV reads the two `"` below as one note of two
   lines. So Cal, the fastest, is nowhere in the output, and Dot gets a record. Should a cell that
   holds what looks like a whole row be refused?

       machine,year,benchmark,score,source
       Ada,1970,Mix,10,Byte
       Bea,1975,Mix,40,"
       Cal,1980,Mix,160,"
       Dot,1985,Mix,100,advert

2. **A filtered input can be overwritten.** `grep -v Juniper s.csv | onescale -o s.csv` exits with
   0, and replaces the scores with the chart. Should `--out` refuse any file of scores?
3. **A column that's nearly right is ignored.** With `lower is better` under `direction`, times of
   60 for Ada and 15 for Bea make Bea 0.25, and not 4. With `misprint` under `set aside`, the row
   stays in use and can hold a solid record. Should the output name the columns that it ignored?
4. **`--from` can leave no staircase,** which is NOTES.md's open question. Take a machine of 1976
   at 1,000, and three of 1981, 1984 and 1987 at 1, 4 and 16. `--from 1980` gives no record and no
   doubling time. The report says why, but the chart says only "A doubling time needs records from
   two different years". Should records start afresh, or the chart name the machine to beat?
5. **Sifting can keep the wrong scores.** Take 20 machines that agree exactly on three tests.
   - Make two of one machine's scores 10 and 11 times too high. Its sound score is sifted, and its
     speed is given as 42, with a range of 36.8 to 47.8, where the truth is 4.
   - Make one score 10 times too high on each of two machines, on different tests. Neither is
     sifted, since they tie at 6.4 standard errors, though both are plainly wrong. It does say so.
6. **An unlinked group's misprint is never listed.** One score that's 100 times too high, among
   three machines on three tests, gives 9.28 for a speed of 2. Only the wide range shows it.
7. **A copied row moves a speed.** Runs of 2, 2 and 8 give 3.17, and not 4. The owner has settled
   this already.
8. **Thousands of benchmarks take minutes.** 30,000 scores from 6,000 machines on 6,000 benchmarks
   took 200 s. Sifting a million scores on 1,000 benchmarks took 84 s. Both shared the machine with
   two other runs.

## 2027-01-09, at f27fbc9
**No bug found.** This review looked where the one above didn't, and its eight gaps still stand.

### What I tried
- About 3,000 random charts, read back through their own axis labels. Every dot, whisker, stair and
  trend line was in its place, and every name was drawn or counted.
- Charts in a browser, with crowds, ties, long names, Cyrillic and Hebrew.
- 1,000 simulated collections of each of eight kinds. With independent errors, 92% to 100% of the
  whiskers and of the doubling times' ranges held the truth, also with `--sift` or `--from`. The
  eighth kind is in 9 below.
- 6,000 odd names for the reference, with `--sift` and `aside`. Each was refused as blank, or else
  was found again by the name that's shown.
- What spreadsheets save: a byte order mark, semicolons, "1,500", bare CRs and Ctrl-Z. Each was
  read rightly or refused. Also odd options, and output to a full disk.
- Nine more shapes of a million scores, such as a million groups, a million runs on two machines,
  and a reference that ran all of 2,000 benchmarks. Each took 2 to 9 s.

### For the owner to decide
The worst come first, and the numbers go on from the list above.

9. **One test under two names vouches for itself.** Old tables often give a result twice, as with
   Dhrystones a second and DMIPS. Neither README.md nor NOTES.md warns of this.

       machine,year,benchmark,score
       Ada,1970,Mix,10
       Bea,1975,Mix,20
       Ada,1970,Mix per minute,600
       Bea,1975,Mix per minute,1200
       Cal,1980,Mix,40
       Cal,1980,Mix per minute,2400

   With Mix alone, Bea's range is 0.833 to 4.8, and Bea and Cal hold hollow records. With the
   second name, which adds no evidence, it's 1.28 to 3.12, and both are solid. In simulations with
   every test given twice, only 72% of whiskers held the true speed. With the example's Flintstone
   given twice, `--sift` stops at a tie, and Juniper AT is 1.6 and not 0.913. Should the output
   point out two benchmarks whose scores are in one exact ratio?
10. **Modern scores that agree make an old, unchecked link look sure.** Ada (1950) scores 10 on Old.
    Bea (1990), the reference, scores 12 on Old and 1 on X. Ada's range is 0.347 to 2, and Bea's
    record is hollow. Add 100 machines of 1995 that agree exactly on X, Y and Z. Ada's range becomes
    0.763 to 0.91 and the record is solid, though nothing has checked Old. README.md says that the
    guess of 25% matters when few scores check each other, but that's counted over the whole group.
    Should a link that nothing checks keep the guess?
11. **A column of units is ignored.** With `500,KIPS` for Ada and `2,MIPS` for Bea on one benchmark,
    under `score,unit`, Bea is 0.004 and not 4, with no warning. It's akin to 3, but README.md never
    says that all of a benchmark's scores need the same units. Should it?
12. **Long names lose the part that tells them apart.** "Hewlett-Packard HP 9000 Series 700 Model
    720" and "… 735" get the same label in the plot. Among the scores that disagree, both are
    "Hewlett-Packard HP 9000 Seri…", with no tooltip, so only `--report` tells which is meant.
    Should names be shortened in the middle?
13. **Blemishes in the drawing,** none of which changes a figure:
    - Of four machines of 1977 that all score 100, one is wholly under the record holder's dot, so
      nobody can point at it. NOTES.md allows that.
    - A title of 66 characters in Cyrillic capitals runs off the page, with no ellipsis.
    - A Hebrew name in the separate panel turns its figures round, so that they show as
      `95% ,×40 :(1964)`, then the name, then `range 16.7 to 96.1`.
