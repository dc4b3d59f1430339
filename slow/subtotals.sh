#!/bin/sh
# Draws large drafts with subtotals, each of which has to be answered in about 20 seconds. They vary
# in shape, in how rare the cases are, in their mark, and in whether their total may be hidden.
# This takes several minutes:  PROGRAM=out/hidden-counts slow/subtotals.sh [SEED]
set -eu
. "$(dirname "$0")/../test/helpers.sh"
seed=${1:-1}
PROGRAM=$(realpath "$(command -v "$PROGRAM")")
work=$(mktemp -d)
trap 'rm -r "$work"' EXIT
cd "$work"

# Sets $drawn to one of its arguments.
draw() {
  seed=$(( seed * 16807 % 2147483647 ))
  shift $(( seed / 7 % $# ))
  drawn=$1
}

for shape in deaths year_to_date; do for mark in 1,4 1 0; do for total in note: keep: released:; do
  if [ "$shape" = deaths ]; then
    draw 5000 20000 50000 100000 200000 1000000
    sizes="-v N=$drawn"
  else
    draw 2 5 10 30
    sizes="-v PERCENT=$drawn"
    draw '20 -v DAYS=365' '100 -v DAYS=365' '100 -v DAYS=730' '2000 -v DAYS=52'
    sizes="$sizes -v AREAS=$drawn"
  fi

  # The overall total is the largest count, and is repeated in a table of its own.
  generate "$shape" $sizes | awk -F, -v mark="$mark" -v total="$total" '
    /^mark:/ { $0 = "mark:,<5," mark }
    $NF ~ /^[0-9]+$/ && $NF > most { most = $NF }
    { print }
    END { print "table:,Total\n" total "\ncount\n" most }' > draft.csv

  echo "$shape $sizes, mark $mark, $total"
  expect_exit 1 timeout 25 "$PROGRAM" draft.csv
  if grep -q 'No further hiding' out; then after_plan=1; else after_plan=0; fi
  expect_exit "$after_plan" timeout 25 "$PROGRAM" --publish draft.csv
done; done; done
