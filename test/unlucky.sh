#!/bin/sh
# Runs 200 made-up registers through the built program, $PROGRAM. Lillön has about 300 people in
# each. Only its worst years have enough deaths for a life table, so it mustn't get one in any.
set -eu

for seed in $(seq 200); do
  "$PROGRAM" sample --people 30000 --seed "$seed" | "$PROGRAM" compare - --region Lillön --csv
done > compared.csv
awk -F, '
  $1 != "Lillön" { next }
  { rows++ }
  $6 $7 $8 $9 != "" { print "has figures: " $0; bad = 1 }
  END { exit bad || rows != 200 }
' compared.csv
