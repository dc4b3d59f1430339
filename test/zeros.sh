#!/bin/sh
# Checks that the report stays short on a large table in which nearly every count is 0.
set -eu
. "$(dirname "$0")/helpers.sh"

generate zeros > draft.csv
expect_exit 1 "$PROGRAM" draft.csv
echo "the report has $(wc -c < out) bytes"
[ "$(wc -c < out)" -le 10000000 ]
grep -qE ' 7,9[0-9][0-9] parts +each published as 0$' out
