#!/bin/sh
# Tries the built program, $PROGRAM. It runs in an empty folder.
set -e

printf 'strike,dip\n10,88\n190,88\n12,90\n8,90\n10,90\n' > steep.csv
"$PROGRAM" steep.csv --format text --out report.txt
grep -qF 'F1: 5 faults, spread 2°, average strike 010°, vertical' report.txt

code=0
"$PROGRAM" missing.csv 2> error.txt || code=$?
test "$code" = 2
grep -qF 'no such file or folder' error.txt
