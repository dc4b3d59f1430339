#!/bin/sh
# Publishes a large table after July's bulletin, where thousands of small counts are in neither.
set -eu
. "$(dirname "$0")/helpers.sh"

generate bulletin > draft.csv
expect_exit 1 "$PROGRAM" draft.csv
grep -E '^Exposed small counts that no table lists: 3,[0-9]{3}$' out

expect_exit 0 "$PROGRAM" --publish draft.csv
{ cat out; echo 'hide:,*,1,4'; } > next.csv
cat next.csv | expect_exit 0 "$PROGRAM" -
grep -qxF 'Exposed small counts that no table lists: 0' out
