#!/bin/sh
# Checks 1,500 cases in 8,000 tracts by 52 weeks, with all of the totals. Nearly every count is 0.
set -eu
. "$(dirname "$0")/helpers.sh"

awk 'BEGIN {
  tracts = 8000; weeks = 52; seed = 1
  printf "nest:,tract,t0"; for (t = 1; t <= tracts; t++) printf ",t%d", t
  printf "\nnest:,week,w0"; for (w = 1; w <= weeks; w++) printf ",w%d", w
  printf "\nmark:,<5,1,4\ntable:,Cases\ncolumns:,week\ntract"
  for (w = 0; w <= weeks; w++) printf ",w%d", w
  for (k = 0; k < 1500; k++) {
    seed = seed * 16807 % 2147483647; t = 1 + seed % tracts
    seed = seed * 16807 % 2147483647; w = 1 + seed % weeks
    for (i = 0; i < 2; i++) for (j = 0; j < 2; j++) count[t * i, w * j]++
  }
  for (t = 0; t <= tracts; t++) {
    printf "\nt%d", t
    for (w = 0; w <= weeks; w++) {
      n = ((t, w) in count) ? count[t, w] : 0
      printf ",%s", (n >= 1 && n <= 4 ? "<5" : n)
    }
  }
}' > draft.csv

expect_exit 1 "$PROGRAM" draft.csv
echo "the report has $(wc -c < out) bytes"
[ "$(wc -c < out)" -le 10000000 ]
grep -qE ' 7,9[0-9][0-9] parts +each published as 0$' out
