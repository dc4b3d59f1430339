#!/bin/sh
# Two large drafts with subtotals have to be answered in about 20 seconds, with or without
# --publish. The limit here is looser, since other scripts run alongside.
set -eu
. "$(dirname "$0")/helpers.sh"

# Takes a draft, its number of exposures, and how many of those no hiding can close.
check() {
  expect_exit 1 timeout 60 "$PROGRAM" "$1"
  grep -q "^$2 of $2 hidden cells" out
  grep -qxF "After that, this check finds $3 exposures." out
  expect_exit 1 timeout 60 "$PROGRAM" --publish "$1"
  [ ! -s out ]
  expect_text err 'would still be exposed'
}

generate deaths -v N=100000 > deaths.csv
check deaths.csv 68,929 50,388

generate year_to_date -v AREAS=100 -v DAYS=365 -v PERCENT=5 > year_to_date.csv
check year_to_date.csv 9,387 8,260
