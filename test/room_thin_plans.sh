#!/bin/sh
# Runs the built program, $PROGRAM, on a hall whose cheapest plans are thin, among billions of thick
# stacks that need less wall. room_thin_plans.out was printed with a --budget of 5, which can't
# change it: even a perfect absorber needs 752 m² here.
set -eu

here=$(dirname "$0")
for top in 1 4; do
  timeout 60 "$PROGRAM" room "$here/../examples/supplier.csv" --depth 200 --pieces 6 --top $top \
    --volume 8000 --wall 3000 --decay 1000:1.5:1,2000:1.5:1,4000:1.5:0.8 || echo "exit code $?"
done | diff "$here/room_thin_plans.out" -
