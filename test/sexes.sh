#!/bin/sh
# Runs a whole country's made-up women and men through the built program, $PROGRAM.
set -eu

# As in sweden.sh, a figure may be off by twice its margin and a little more. Men's true death rates
# are 1.5 times women's.
"$PROGRAM" sample --by-sex --people 10500000 --from 2015 --to 2024 |
  "$PROGRAM" compare - --by-sex --csv > compared.csv
awk -F, "$(cat "$(dirname "$0")/truth.awk")"'
  function check(figure, margin, truth) {
    checked++
    if (figure == "" || abs(figure - truth) > 2 * margin + 0.05) { print "not " truth ": " $0; bad = 1 }
  }
  $1 in risk {
    women = true_expectancy(risk[$1]); men = true_expectancy(1.5 * risk[$1])
    if ($2 == "women") check($9, $10, women)
    if ($2 == "men") check($9, $10, men)
    if ($2 == "both") check($11, $12, women - men)
  }
  END { exit bad || checked != 15 }
' compared.csv
