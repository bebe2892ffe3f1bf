#!/bin/sh
# Freezes large tables of awkward shapes, and checks that no row goes missing.
set -eu

# Makes a table from an awk expression for each cell, and counts the drops on its poster.
perform() {
  awk -v rows="$1" -v columns="$2" 'BEGIN {
    for (c = 1; c <= columns; c++) printf "c%d%s", c, c < columns ? "," : "\n"
    for (r = 1; r <= rows; r++)
      for (c = 1; c <= columns; c++) printf "%s%s", '"$3"', c < columns ? "," : "\n"
  }' > table.csv
  "$PROGRAM" table.csv -o poster.svg
  test "$(grep -c 'class=.drop.' poster.svg)" = "$1"
  if grep -qE 'NaN|[^a-z]inf[^a-z]' poster.svg; then exit 1; fi
}

perform 10000 6 'r % 7 * (c % 2) + rand()'  # seven plumes
perform 10000 1 'r'                         # one chain, in which every gap ties
perform 10000 2 'r % 3'                     # thousands of twins
perform 1000 200 'rand()'                   # a wide table
perform 600 1 '3 ^ r'                       # gaps of every size
