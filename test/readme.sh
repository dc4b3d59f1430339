#!/bin/sh
# The examples in README.md have to run as they're shown.
set -eu
. "$(dirname "$0")/helpers.sh"
project=$(dirname "$0")/..

# Stops the script unless README.md has this file's text as an indented block.
expect_shown() {
  case $(cat "$project/README.md") in
    *"$(sed 's/^./    &/' "$1")"*) ;;
    *) echo "README.md doesn't show: $(cat "$1")"; exit 1 ;;
  esac
}

expect_shown "$project/examples/districts.csv"
expect_exit 1 "$PROGRAM" "$project/examples/districts.csv"
expect_shown out
expect_exit 0 "$PROGRAM" --publish "$project/examples/districts.csv"
expect_shown out

expect_exit 1 "$PROGRAM" "$project/examples/pertussis.csv"
sed -n '\|^EXPOSED: North / 0-17 / Jul-Dec|,/Worth hiding/p' out > excerpt
[ -s excerpt ]
expect_shown excerpt
expect_exit 0 "$PROGRAM" --publish "$project/examples/pertussis.csv"
