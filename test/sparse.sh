#!/bin/sh
# Checks a sparse table of five dimensions. Hiding the 30 printed totals above its one small count
# closes both of its exposures, so the plan may have at most 150 cells.
set -eu
. "$(dirname "$0")/helpers.sh"

generate sparse > draft.csv
expect_exit 1 "$PROGRAM" draft.csv
grep '^2 of 2 hidden cells' out
grep '^Suggested' out
[ "$(grep -c '  change ' out)" -le 150 ]
expect_text out 'After that, this check finds no exposure.'
