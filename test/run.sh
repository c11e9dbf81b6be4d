#!/bin/sh
# Runs the built program, $PROGRAM, on README.md's examples, and checks each exit code.
set -eu
project=$(dirname "$0")/..
example=$project/example

expect_exit() {
  expected_code=$1
  shift
  code=0
  "$@" > out 2> err || code=$?
  if [ "$code" != "$expected_code" ]; then
    echo "$*: expected exit code $expected_code, but got $code: $(cat err)"
    exit 1
  fi
}

run_example() {
  "$PROGRAM" "$example/budget.csv" "$example/sales.csv" --prices "$example/prices.csv" \
    --renames "$example/renames.csv" --rates "$example/rates.csv" "$@"
}

readme_block() { sed -n '/^```'"$1"'$/,/^```$/p' "$project/README.md" | sed '1d;$d'; }

expect_exit 0 run_example
readme_block text | diff - out
expect_exit 0 run_example --csv --depth 1
readme_block csv | diff - out

expect_exit 0 "$PROGRAM" --help
expect_exit 1 "$PROGRAM" "$example/sales.csv" "$example/budget.csv"
expect_exit 2 "$PROGRAM" missing.csv missing.csv

run_into_full_disk() { run_example > /dev/full; }
[ ! -c /dev/full ] || expect_exit 3 run_into_full_disk

# A warning that can't be written changes neither the CSV nor the exit code.
expect_exit 0 run_example --csv
grep -q '^Sales with no item price: ' err
mv out sheet
warn_into_full_disk() { run_example --csv 2> /dev/full; }
if [ -c /dev/full ]; then
  expect_exit 0 warn_into_full_disk
  diff sheet out
fi
