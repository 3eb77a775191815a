#!/bin/sh
# Tries the built program, $PROGRAM. It runs in an empty folder.
set -e

printf 'strike,dip\n10,88\n190,88\n12,90\n8,90\n10,90\n' > steep.csv
"$PROGRAM" steep.csv --format text --out report.txt
grep -qF 'F1: 5 faults, spread 2°, average strike 010°, vertical' report.txt

code=0
"$PROGRAM" missing.csv 2> error.txt || code=$?
test "$code" = 2
grep -qF 'no such file or folder' error.txt

cp steep.csv kept.csv
code=0
"$PROGRAM" --out steep.csv < steep.csv 2> error.txt || code=$?
test "$code" = 3
cmp steep.csv kept.csv

# Looking for a survey in --out mustn't get in the way of a stream.
"$PROGRAM" --format text --out /dev/stdout < steep.csv | cmp - report.txt
"$PROGRAM" --format text --out /dev/stdout < steep.csv > printed.txt
"$PROGRAM" --format text --out /dev/stdout < steep.csv >> printed.txt
cat report.txt report.txt | cmp - printed.txt
