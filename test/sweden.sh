#!/bin/sh
# Runs a made-up register of a whole country through the built program, $PROGRAM.
set -eu

# With as many people as Sweden has, each region's figures have to come out at those of the true
# death rates in src/sample.stet. They may be off by twice their margin, and by a little more, since
# a life table gives five ages one rate.
"$PROGRAM" sample --people 10500000 --from 2015 --to 2024 | "$PROGRAM" compare - --csv > compared.csv
awk -F, "$(cat "$(dirname "$0")/truth.awk")"'
  $1 in risk {
    regions++
    crude[$1] = $5; adjusted[$1] = $6
    if (abs($8 - true_expectancy(risk[$1])) > 2 * $9 + 0.05) { print "wrong expectancy: " $0; bad = 1 }
  }
  END {
    # The old and healthy region looks worse than the young one until its rate is adjusted.
    is_reversed = crude["Solkusten"] > crude["Lärdomsby"] && adjusted["Solkusten"] < adjusted["Lärdomsby"]
    exit bad || regions != 5 || !is_reversed
  }
' compared.csv
