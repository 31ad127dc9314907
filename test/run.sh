#!/bin/sh
# Tries the built program, $PROGRAM, on a long version of the example: 4 million samples.
set -e

awk -v bits=200000 -f "$(dirname "$0")/../examples/worn-tape.awk" > tape.csv
"$PROGRAM" - --keep-out diamond:0.5,1 < tape.csv > report
cat report

grep -q '^Clock  *1,200 bit/s' report
grep -q '^Clock lost  *1 stretch$' report
test "$(awk '$1 == "bit" { printf "%s ", $2 }' report)" = '500 2222 3100 '
grep -q '</svg>' eye.svg

# The recording is safe even when the shell opened it.
code=0
"$PROGRAM" - --out tape.csv < tape.csv 2> error || code=$?
test "$code" = 2
grep -q 'would overwrite' error
