#!/bin/sh
# Checks that one hidden count among 8,000 tracts costs just three more cells.
set -eu
. "$(dirname "$0")/helpers.sh"

generate tracts > draft.csv
expect_exit 1 "$PROGRAM" draft.csv
grep '^Suggested' out
expect_text out 'Suggested: hide 3 more cells'
