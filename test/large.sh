#!/bin/sh
# Runs a million made-up people through each command of the built program, $PROGRAM.
set -eu

# The printed balances add up, each year opens as the last one closed, and every move has two ends.
"$PROGRAM" sample --people 1000000 --from 2015 --to 2024 > register.csv
"$PROGRAM" changes register.csv --csv > changes.csv
awk -F, '
  NR == 1 { next }
  $3 + $4 + $5 + $6 - $7 - $8 - $9 != $10 || ($1 in closing && closing[$1] != $3) ||
    ($1 == "All regions" && $5 != $8) { print "does not balance: " $0; bad = 1 }
  { closing[$1] = $10 }
  END { exit bad || NR != 61 }
' changes.csv

# Every death in the file is in each table once.
deaths=$(grep -c ',death,' register.csv)
sum_over_regions() { awk -F, -v column="$1" 'NR > 1 && $1 != "All regions" { n += $column } END { print n }'; }
test "$(sum_over_regions 7 < changes.csv)" = "$deaths"
test "$("$PROGRAM" lived register.csv --csv | sum_over_regions 6)" = "$deaths"
test "$("$PROGRAM" table register.csv --each-year --csv | sum_over_regions 5)" = "$deaths"

# With sexes, the both rows are those of a run without --by-sex.
"$PROGRAM" sample --by-sex --people 1000000 --from 2015 --to 2024 > register.csv
for command in changes lived table; do
  "$PROGRAM" "$command" register.csv --by-sex --csv > "$command.csv"
  "$PROGRAM" "$command" register.csv --csv | sed 1d > plain.csv
  sed -n 's/,both,/,/p' "$command.csv" | cmp - plain.csv
done

# Women plus men equal both in every column, and each sex balances by itself.
awk -F, '
  NR == 1 { next }
  $4 + $5 + $6 + $7 - $8 - $9 - $10 != $11 { print "does not balance: " $0; bad = 1 }
  { for (i = 4; i <= 11; i++) excess[$1, $3, i] += $2 == "both" ? -$i : $i }
  END {
    for (cell in excess) if (excess[cell] != 0) bad = 1
    exit bad || NR != 181
  }
' changes.csv
