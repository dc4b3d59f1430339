#!/bin/sh
# Runs the built program, $PROGRAM, through the loop that a user would: check, hide more, check again.
set -eu
. "$(dirname "$0")/helpers.sh"

cat > draft.csv <<'END'
nest:,district,County,North,South
mark:,<5,1,4
table:,Cases
district,count
North,<5 [3]
South,20
County,23
END

expect_exit 1 "$PROGRAM" draft.csv
expect_text out 'EXPOSED: North is exactly 3'
expect_text out 'Worth hiding: South (change 20 to * on line 6).'

{ sed 's/South,20/South,* [20]/' draft.csv; echo 'mark:,*,5'; } > revised.csv
expect_exit 0 sh -c 'cat revised.csv | "$PROGRAM" -'
expect_text out 'not a guarantee'

sed 's/County,23/County,24/' draft.csv > miscounted.csv
expect_exit 3 "$PROGRAM" miscounted.csv
expect_text out INCONSISTENT

# From plain counts to tables that pass, with the rule put back.
{ sed 's/<5 \[3\]/3/' draft.csv; echo 'hide:,<5,1,4'; } > plain.csv
expect_exit 0 "$PROGRAM" --publish plain.csv
expect_text out 'North,<5'
expect_text err 'not a guarantee'
{ cat out; echo 'hide:,<5,1,4'; } > next.csv
expect_exit 0 "$PROGRAM" next.csv
expect_exit 2 "$PROGRAM" --publish miscounted.csv
expect_text err 'hide: is missing'
[ ! -s out ]
echo 'hide:,<5,1,4' >> miscounted.csv
expect_exit 3 "$PROGRAM" --publish miscounted.csv
[ ! -s out ]

expect_exit 2 "$PROGRAM" missing.csv
expect_exit 2 "$PROGRAM"

# A report that can't be written mustn't pass for a clean one.
[ ! -c /dev/full ] || expect_exit 2 sh -c '"$PROGRAM" revised.csv > /dev/full'
[ ! -c /dev/full ] || expect_exit 2 sh -c '"$PROGRAM" --publish plain.csv > /dev/full'
