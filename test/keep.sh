#!/bin/sh
# Keeps every count that the plan for a large table wanted, about 6,000 of them, and publishes it.
# Each has to go out as its number, both in the keep: table and in the large one.
set -eu
. "$(dirname "$0")/helpers.sh"

generate districts > draft.csv
expect_exit 1 "$PROGRAM" draft.csv
awk '$6 == "change" { print $1 "," $3 "," $5 "," $7 }' out > kept
[ "$(wc -l < kept)" -ge 5000 ]

printf '\nhide:,<5,1,4\ntable:,Kept\nkeep:\ndistrict,age,month,count\n' >> draft.csv
cat draft.csv kept | expect_exit 0 "$PROGRAM" --publish -
sed '1,/^district,age,month,count$/d' out | cmp - kept
awk -F, 'NR == FNR { if ($2 ~ /^m/) row[$1, $2] = $0; next }
  { split(row[$1, $3], cells, ","); if (cells[3 + substr($2, 2)] != $4) exit 1 }' out kept
