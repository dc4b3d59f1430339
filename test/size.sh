#!/bin/sh
# Checks a table of 300 districts by 18 ages by 36 months, with all of its totals: 211,603 figures.
set -eu
. "$(dirname "$0")/helpers.sh"

awk 'BEGIN {
  districts = 300; ages = 18; months = 36; seed = 1
  printf "nest:,district,d0"; for (d = 1; d <= districts; d++) printf ",d%d", d
  printf "\nnest:,age,a0"; for (a = 1; a <= ages; a++) printf ",a%d", a
  printf "\nnest:,month,m0"; for (m = 1; m <= months; m++) printf ",m%d", m
  printf "\nmark:,<5,1,4\ntable:,Cases\ncolumns:,age\ndistrict,month"
  for (a = 0; a <= ages; a++) printf ",a%d", a
  for (d = 1; d <= districts; d++) for (m = 1; m <= months; m++) for (a = 1; a <= ages; a++) {
    seed = seed * 16807 % 2147483647
    for (i = 0; i < 2; i++) for (j = 0; j < 2; j++) for (k = 0; k < 2; k++)
      count[d * i, m * j, a * k] += seed % 60
  }
  for (d = 0; d <= districts; d++) for (m = 0; m <= months; m++) {
    printf "\nd%d,m%d", d, m
    for (a = 0; a <= ages; a++) {
      n = count[d, m, a]
      if (n >= 1 && n <= 4) printf ",<5 [%d]", n; else printf ",%d", n
    }
  }
}' > draft.csv

expect_exit 1 "$PROGRAM" draft.csv
expect_text out 'After that, this check finds no exposure.'

# Keeps every count that the plan wanted, about 6,000 of them. Each has to go out in both tables.
awk '$6 == "change" { print $1 "," $3 "," $5 "," $7 }' out > kept
[ "$(wc -l < kept)" -ge 5000 ]
{ cat draft.csv; printf '\nhide:,<5,1,4\ntable:,Kept\nkeep:\ndistrict,age,month,count\n'; cat kept; } |
  "$PROGRAM" --publish - > tables.csv
sed '1,/^district,age,month,count$/d' tables.csv | cmp - kept
awk -F, 'NR == FNR { if ($2 ~ /^m/) row[$1, $2] = $0; next }
  { split(row[$1, $3], cells, ","); if (cells[3 + substr($2, 2)] != $4) exit 1 }' tables.csv kept
