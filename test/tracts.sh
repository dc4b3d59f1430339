#!/bin/sh
# Checks 8,000 tracts by 18 ages, with counts from 5 to 15 and just one that's hidden.
set -eu
. "$(dirname "$0")/helpers.sh"

awk 'BEGIN {
  tracts = 8000; ages = 18; seed = 1
  printf "nest:,tract,t0"; for (t = 1; t <= tracts; t++) printf ",t%d", t
  printf "\nnest:,age,a0"; for (a = 1; a <= ages; a++) printf ",a%d", a
  printf "\nmark:,<5,1,4\ntable:,Cases\ncolumns:,age\ntract"
  for (a = 0; a <= ages; a++) printf ",a%d", a
  for (t = 1; t <= tracts; t++) for (a = 1; a <= ages; a++) {
    seed = seed * 16807 % 2147483647
    n = (t == 1 && a == 1) ? 1 : 5 + seed % 11
    for (i = 0; i < 2; i++) for (j = 0; j < 2; j++) count[t * i, a * j] += n
  }
  for (t = 0; t <= tracts; t++) {
    printf "\nt%d", t
    for (a = 0; a <= ages; a++) printf ",%s", (count[t, a] < 5 ? "<5" : count[t, a])
  }
}' > draft.csv

expect_exit 1 "$PROGRAM" draft.csv
grep '^Suggested' out
expect_text out 'Suggested: hide 3 more cells'
