#!/bin/sh
# Tests the output and exit codes of the built program, $PROGRAM. It runs in an empty folder.
set -eu
. "$(dirname "$0")/expect.sh"

# Runs a command, saves what it prints in the files out and err, and checks its exit code.
expect_exit() {
  expected_code=$1
  shift
  code=0
  "$@" > out 2> err || code=$?
  if [ "$code" != "$expected_code" ]; then
    echo "$*: expected exit code $expected_code, but got $code: $(cat err)"
    exit 1
  fi
}

expect_xml() {
  python3 -c 'import sys, xml.dom.minidom; xml.dom.minidom.parse(sys.argv[1])' "$1"
}

examples=$(dirname "$0")/../examples
cp "$examples/attic.csv" attic.csv

# The pictures in the README are what the program draws today.
expect_exit 0 "$PROGRAM" attic.csv -o attic.svg
expect_xml attic.svg
cmp attic.svg "$examples/attic.svg"
expect_exit 0 "$PROGRAM" attic.csv --sift -o sifted.svg
expect_xml sifted.svg
cmp sifted.svg "$examples/attic-sifted.svg"

# The README's small example is that file, and has the report that's shown there.
expect_exit 0 "$PROGRAM" "$examples/small.csv" --reference Ada --report
for shown in "$examples/small.csv" out; do
  case $(sed 's/^    //' "$examples/../README.md") in
    *"$(cat "$shown")"*) ;;
    *) echo "README.md doesn't show this: $(cat "$shown")"; exit 1 ;;
  esac
done

# The one wrong score that was planted in the example comes first.
expect_exit 0 "$PROGRAM" attic.csv --report
grep -A1 'disagree most' out > worst
expect_text worst 'Juniper AT on Flintstone'

# It's the only one that's sifted.
expect_exit 0 "$PROGRAM" attic.csv --sift --report
tail -n 2 out > last
printf 'Scores set aside:\n%s\n' \
  'line 45: Juniper AT on Flintstone is 4.23× faster than the scores in use predict (sifted)' |
  cmp - last

# Seconds become milliseconds, and loops a second become loops a minute.
awk -F, -v OFS=, '$3 == "Prime Sieve" { $4 = $4 "e3" } $3 == "Drywall" { $4 *= 60 } 1' \
  CONVFMT=%.12g attic.csv > rescaled.csv
if cmp -s attic.csv rescaled.csv; then echo "no units changed"; exit 1; fi
expect_exit 0 "$PROGRAM" rescaled.csv
cmp out attic.svg
expect_exit 0 "$PROGRAM" rescaled.csv --sift
cmp out sifted.svg

printf 'machine,year,benchmark,score\n"<a>&\001""\n\357\277\277",1970,]]>,1\n' > odd.csv
expect_exit 0 "$PROGRAM" odd.csv --title "$(printf '</title>\002')"
expect_xml out

# The scores aren't overwritten when they come through standard input.
expect_exit 2 "$PROGRAM" -o attic.csv < attic.csv
cat attic.csv | expect_exit 2 "$PROGRAM" -o attic.csv
grep -v Juniper attic.csv | expect_exit 2 "$PROGRAM" -o attic.csv
ln -s attic.csv link
expect_exit 2 "$PROGRAM" rescaled.csv -o link
cmp attic.csv "$examples/attic.csv"

# An old chart or report is replaced, and pipes and devices are written without being read.
expect_exit 0 "$PROGRAM" attic.csv --report -o sifted.svg
expect_text sifted.svg 'Record holders:'
expect_exit 0 "$PROGRAM" attic.csv -o sifted.svg
cmp sifted.svg attic.svg
mkfifo pipe
timeout 20 cat pipe > piped.svg &
expect_exit 0 timeout 20 "$PROGRAM" attic.csv -o pipe
wait
cmp piped.svg attic.svg
expect_exit 0 "$PROGRAM" attic.csv -o /dev/null
{ echo before; "$PROGRAM" attic.csv -o /dev/stdout; } > both
tail -n +2 both | cmp - attic.svg

# An output that can't even be looked at is one that can't be written.
ln -s loop loop
expect_exit 3 "$PROGRAM" attic.csv -o loop

expect_exit 2 "$PROGRAM" missing
expect_text err 'no such file or folder'

expect_exit 0 "$PROGRAM" --help
expect_text out usage
