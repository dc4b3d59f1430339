#!/bin/sh
# Two large drafts with subtotals have to be answered in about 20 seconds, with or without
# --publish. The limit here is looser, since other scripts run alongside.
set -eu
here=$(dirname "$0")

answer() {
  start=$(date +%s)
  code=0
  timeout 60 "$PROGRAM" "$@" > out 2> err || code=$?
  echo "$*: exit code $code after $(( $(date +%s) - start )) s"
  [ "$code" = 1 ]
}

# Takes a draft, its number of exposures, and how many of those no hiding can close.
check() {
  answer "$1"
  grep -q "^$2 of $2 hidden cells" out
  grep -qxF "After that, this check finds $3 exposures." out
  answer --publish "$1"
  [ ! -s out ]
  grep -qF 'would still be exposed' err
}

awk -v N=100000 -f "$here/deaths.awk" > deaths.csv
check deaths.csv 68,929 50,388

awk -v AREAS=100 -v DAYS=365 -v PERCENT=5 -f "$here/year_to_date.awk" > year_to_date.csv
check year_to_date.csv 9,387 8,260
