#!/bin/sh
# Runs large collections whose answers are known through the built program, $PROGRAM.
set -eu
. "$(dirname "$0")/expect.sh"

# A million scores, from 200,000 machines on 200 benchmarks. Speed doubles every second year.
awk 'BEGIN {
  print "machine,year,benchmark,score"
  for (m = 0; m < 200000; m++) for (k = 0; k < 5; k++) {
    b = (int(m / 30) + 7 * k) % 200
    printf "M%d,%d,B%d,%.0f\n", m, 1950 + 2 * (m % 30), b, 2 ^ (m % 30) * (b + 1)
  }
}' > many.csv
"$PROGRAM" many.csv > many.svg
expect_text many.svg 'doubled every 24 months'
expect_text many.svg '200,000 machines joined by 200 benchmarks'
expect_text many.svg 'within 1%'

# Those scores aren't overwritten, and two ditto marks a million lines apart are refused.
head -n 9 many.csv | "$PROGRAM" -o many.csv 2> err || [ $? = 2 ]
expect_text err 'would overwrite the scores'
sed '2s/^M0/"/; $s/^M199999/"/' many.csv | "$PROGRAM" 2> err || [ $? = 1 ]
expect_text err 'line 2: a quote may be joining rows'

# A chain of 2,000 benchmarks. Its last machine exactly ties its first, and the rest are slower, so
# rounding along the chain mustn't make a second record.
awk 'BEGIN {
  print "machine,year,benchmark,score"
  for (m = 0; m <= 2000; m++) for (b = m - 1; b <= m; b++) if (b >= 0 && b < 2000) {
    speed = m % 2000 == 0 ? 1000003 : 1 + m * 7919 % 999983
    printf "M%d,%d,B%d,%.0f\n", m, 1 + m, b, speed * (b + 1)
  }
}' > chain.csv
"$PROGRAM" chain.csv --reference M0 > chain.svg
expect_text chain.svg 'M2000 (2001): 1×'
expect_text chain.svg 'needs records from two different years'

# A chain of 20 old tests leads to 50,000 modern machines on 7 tests. All the scores agree, and Late
# exactly ties Early from the other end of the chain.
awk 'BEGIN {
  print "machine,year,benchmark,score"
  for (b = 0; b < 20; b++) for (m = b; m <= b + 1; m++) {
    printf "Old%d,%d,A%02d,%.0f\n", m, 1950 + m, b, 2 ^ m
  }
  printf "Old20,1970,Z0,%.0f\n", 2 ^ 20
  for (m = 0; m < 50000; m++) for (b = 0; b < 7; b++) {
    printf "M%d,1980,Z%d,%.0f\n", m, b, 2 ^ 20 * (2 + m * 7919 % 997) * (b + 1)
  }
  print "Early,1900,Z0,5e9\nLate,2000,A00,5e9"
}' > crowd.csv
"$PROGRAM" crowd.csv > crowd.svg
expect_text crowd.svg 'needs records from two different years'
expect_text crowd.svg 'within 1%'

# A million machines, with a record in every year, and a weak chain that makes some whiskers huge.
# Each record is too close to the one before, but the last is closer still to the end of the chain.
awk 'BEGIN {
  print "machine,year,benchmark,score"
  for (y = 1; y <= 9999; y++) {
    printf "Top%d,%d,B0,%d\n", y, y, 100000 + (y < 9999 ? y : 20000)
    for (m = 1; m < 100; m++) printf "M%d-%d,%d,B0,%d\n", y, m, y, 100000 + y - m
  }
  for (b = 0; b < 200; b++) printf "Link%d,9999,B%d,1\nLink%d,9999,B%d,1\n", b, b, b, b + 1
  print "Far,9998,B200,100000"
}' > records.csv
"$PROGRAM" records.csv --report > records.txt
grep 'too close to call against' records.txt | awk '{ print $2, $NF }' > rivals.txt
awk 'BEGIN { for (y = 2; y < 9999; y++) print "Top" y, "Top" y - 1; print "Top9999 Far" }' |
  cmp - rivals.txt

# A million scores from 5,000 record holders, each on all of 200 tests. It's done in seconds, unless
# pairs of holders are compared test by test.
awk 'BEGIN {
  print "machine,year,benchmark,score"
  for (y = 1; y <= 5000; y++) for (b = 0; b < 200; b++) {
    printf "M%d,%d,B%d,%.12g\n", y, y, b, 2 ^ (y / 100) * (b + 1)
  }
}' > dense.csv
timeout 60 "$PROGRAM" dense.csv > dense.svg
expect_text dense.svg 'doubled every 100 years (95% range 100 to 100)'

# The same million, a little off, with 25 misprints of growing size. Sifting fits them 22 times.
awk -F, -v OFS=, 'NR > 1 {
  $4 *= 1 + NR * 7919 % 101 / 500
  if ($2 <= 25 && $3 == "B" $2) $4 *= 2 ^ ($2 + 3)
} 1' CONVFMT=%.12g dense.csv > misprinted.csv
timeout 60 "$PROGRAM" misprinted.csv --sift --report > sifted.txt
expect_text sifted.txt 'Sifting stopped after 20 scores.'
grep '(sifted)$' sifted.txt | awk '{ print $3, $5 }' > sifted_scores.txt
awk 'BEGIN { for (y = 6; y <= 25; y++) print "M" y, "B" y }' | cmp - sifted_scores.txt

# Half of the first million is set aside by hand, which leaves 100,000 machines with no score.
awk -F, 'NR == 1 { print $0 ",aside"; next } { print $0 "," (substr($1, 2) % 2 ? "odd" : "") }' \
  many.csv > halved.csv
"$PROGRAM" halved.csv > halved.svg
expect_text halved.svg '100,000 machines joined by 200 benchmarks, with 500,000 scores set aside'
expect_text halved.svg 'And 499,990 more.'
[ "$(grep -c 'No score in use' halved.svg)" = 100000 ]

# The later half of those years has 53,331 of the unlinked machines.
"$PROGRAM" halved.csv --from 1980 > later.svg
expect_text later.svg 'Machines from 1980 on: 99,995 of 200,000.'
expect_text later.svg 'doubled every 24 months'
[ "$(grep -c 'No score in use' later.svg)" = 53331 ]

# From a year on, the million machines and their records keep their rows, rivals included.
"$PROGRAM" records.csv --report --from 5000 > later.txt
awk '$1 + 0 >= 5000 { $1 = $1; print }' records.txt > expected_rows.txt
awk '$1 + 0 >= 1 { $1 = $1; print }' later.txt | cmp - expected_rows.txt
expect_text later.txt 'too close to call against Top4999'
