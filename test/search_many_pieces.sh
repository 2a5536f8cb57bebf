#!/bin/sh
# Runs the built program, $PROGRAM, on searches that have many pieces, and an answer that's quick to
# find. Each takes under a second, or a few in the unoptimized build that scripts get.
set -eu

examples=$(dirname "$0")/../examples
search() {
  stock=$1
  shift
  timeout 60 "$PROGRAM" search "$examples/$stock" --angle 0 "$@" > out ||
    { echo "$stock $*: exit code $?"; exit 1; }
}

search supplier.csv --depth 100 --hz 63 --pieces 10
grep -F 'Compared at least ' out
grep -F '1  0.994    100  61.72' out

# However many stacks there are, counting them doesn't hold up the answer.
search supplier.csv --depth 100 --hz 1000 --pieces 10 --budget 50
search supplier.csv --depth 200 --hz 1000 --pieces 9
search supplier.csv --depth 100 --hz 63,1000 --pieces 9 --budget 200
search stock.csv --depth 1000 --hz 63 --pieces 11

# The best stacks are small ones, and score only a little more than the next best.
search stock.csv --depth 300 --hz 1000 --pieces 11
grep -F '1  1.000     95  10.40' out
