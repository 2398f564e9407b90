#!/bin/sh
# Runs 300,000 made-up people in 290 municipalities through the built program, $PROGRAM. Grouped
# into 21 counties, they have to give the tables of a register that names the counties itself.
set -eu

# Each arrival gets a municipality by its line number, so that many moves stay within a county.
"$PROGRAM" sample --by-sex --people 300000 --from 2015 --to 2024 | awk -F, -v OFS=, '
  NR == 1 { print > "towns.csv"; print > "counties.csv"; next }
  $3 == "death" || $3 == "emigration" { $4 = ""; print > "towns.csv"; print > "counties.csv"; next }
  {
    if ($3 == "move" && NR % 3) town = (town + 21) % 290; else town = NR * 7 % 290
    $4 = "Town" town; print > "towns.csv"
    $4 = "County" town % 21; print > "counties.csv"
  }
'
groups=$(awk 'BEGIN {
  for (county = 0; county < 21; county++) {
    printf "--group County%d=Town%d", county, county
    for (town = county + 21; town < 290; town += 21) printf ",Town%d", town
    print ""
  }
}')

for command in changes lived "table --each-year" "compare --age-mix register"; do
  "$PROGRAM" $command counties.csv --by-sex --csv > expected.csv
  "$PROGRAM" $command towns.csv --by-sex --csv $groups | cmp - expected.csv
done
