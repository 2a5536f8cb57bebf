#!/bin/sh
# Tests the output and exit codes of the built program, $PROGRAM. It runs in an empty folder.
set -eu

# Runs a command, saves what it prints in the files out and err, and checks its exit code.
expect_exit() {
  expected_code=$1
  shift
  code=0
  "$@" > out 2> err || code=$?
  if [ "$code" != "$expected_code" ]; then
    echo "$*: expected exit code $expected_code, but got $code: $(cat err)"
    exit 1
  fi
}

expect_text() {
  grep -qF -- "$2" "$1" || { echo "expected '$2' in $1, but got: $(cat "$1")"; exit 1; }
}

printf 'material,model,thickness_mm,price,flow_resistivity\nwool,miki,50,5.50,10000\n' > stock.csv
expect_exit 0 "$PROGRAM" predict stock.csv wool:50 --hz 500
expect_text out '1  0.589     50  5.50  wool:50'
expect_text out '63  0.05*'

expect_exit 2 "$PROGRAM" predict missing wool:50
expect_text err 'no such file or folder'

expect_exit 0 "$PROGRAM" --help
expect_text out usage
