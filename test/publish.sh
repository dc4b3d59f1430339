#!/bin/sh
# Publishes the year's table for 3,000 tracts by 18 ages, after July's bulletin. Both have plain
# counts, and thousands of the second half-year's are small. That's 171,057 combinations.
set -eu
. "$(dirname "$0")/helpers.sh"

awk 'BEGIN {
  tracts = 3000; ages = 18; seed = 1
  printf "nest:,tract,t0"; for (t = 1; t <= tracts; t++) printf ",t%d", t
  printf "\nnest:,age,a0"; for (a = 1; a <= ages; a++) printf ",a%d", a
  printf "\nnest:,period,Year,H1,H2\nmark:,*,1\nhide:,*,1,4"
  for (t = 1; t <= tracts; t++) for (a = 1; a <= ages; a++) {
    seed = seed * 16807 % 2147483647; first = 5 + seed % 40
    seed = seed * 16807 % 2147483647; second = seed % 60
    for (i = 0; i < 2; i++) for (j = 0; j < 2; j++) {
      count["H1", t * i, a * j] += first
      count["Year", t * i, a * j] += first + second
    }
  }
  split("H1 Year", periods)
  for (p = 1; p <= 2; p++) {
    printf "\ntable:,Cases\n%sfor:,period,%s\ncolumns:,age\ntract", (p == 1 ? "released:\n" : ""), periods[p]
    for (a = 0; a <= ages; a++) printf ",a%d", a
    for (t = 0; t <= tracts; t++) {
      printf "\nt%d", t
      for (a = 0; a <= ages; a++) printf ",%d", count[periods[p], t, a]
    }
  }
}' > draft.csv

expect_exit 1 "$PROGRAM" draft.csv
grep -E '^Exposed small counts that no table lists: 3,[0-9]{3}$' out

expect_exit 0 "$PROGRAM" --publish draft.csv
{ cat out; echo 'hide:,*,1,4'; } > next.csv
cat next.csv | expect_exit 0 "$PROGRAM" -
grep -qxF 'Exposed small counts that no table lists: 0' out
