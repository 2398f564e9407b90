#!/bin/sh
# Tests the output and exit codes of the built program, $PROGRAM. It runs in an empty folder.
set -eu

# A spreadsheet's export has a byte-order mark, and its lines end in CR LF.
printf '\357\273\277person,date,event,region\r\na,2020-02-01,birth,Norr\r\na,2020-12-01,death,\r\n' > in.csv
"$PROGRAM" changes in.csv --csv | grep -qx 'Norr,2020,0,1,0,0,1,0,0,0'

code=0
printf 'person,date,event,region\na,2020-02-01,death,Norr\n' | "$PROGRAM" changes - > out 2> err || code=$?
test "$code" = 1
test ! -s out
grep -q 'line 2: no birth' err
