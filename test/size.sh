#!/bin/sh
# Checks a table of 211,603 figures, whose plan has to close every exposure.
set -eu
. "$(dirname "$0")/helpers.sh"

generate districts > draft.csv
expect_exit 1 "$PROGRAM" draft.csv
expect_text out 'After that, this check finds no exposure.'
