#!/bin/sh
# Tests the output and exit codes of the built program, $PROGRAM. It runs in an empty folder.
set -eu

# Runs a command, saves what it prints in the files out and err, and checks its exit code.
expect_exit() {
  expected_code=$1
  shift
  code=0
  "$@" > out 2> err || code=$?
  if [ "$code" != "$expected_code" ]; then
    echo "$*: expected exit code $expected_code, but got $code: $(cat err)"
    exit 1
  fi
}

expect_text() {
  grep -qF -- "$2" "$1" || { echo "expected '$2' in $1, but got: $(cat "$1")"; exit 1; }
}

expect_exit 0 "$PROGRAM" "$(dirname "$0")/../example"
expect_text out '== Crop 2: Katikati Vines =='
expect_text out 'Japan-114     33    1        1,500   1,500      0'

# The search is random, but the same files always give the same plan.
mv out first
expect_exit 0 "$PROGRAM" "$(dirname "$0")/../example"
diff first out

# It may only read the folder, which isn't always the first argument.
expect_exit 0 "$PROGRAM" --margin 2 "$(dirname "$0")/../example"
expect_text out 'Margin: 2.00 standard errors'

# This order fills 6 s before the first crop ends, and only then do the bins hold the belt.
cp -r "$(dirname "$0")/../example" brief
sed 's/,1500$/,1119/' "$(dirname "$0")/../example/orders.csv" > brief/orders.csv
expect_exit 0 "$PROGRAM" brief
expect_text out 'Belt rate: 600 to '
expect_text out 'Bottleneck at 742: the packers for size 36 grade 1 at T3'

expect_exit 2 "$PROGRAM" missing
expect_text err 'no such file or folder'

expect_exit 0 "$PROGRAM" --help
expect_text out usage
