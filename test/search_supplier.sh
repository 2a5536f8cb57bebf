#!/bin/sh
# Runs the built program, $PROGRAM, on a supplier's price list: one search for a boom, and one for a
# wide band of frequencies. Both expected outputs were printed by a search that scored every stack at
# every angle.
set -eu

here=$(dirname "$0")
search() {
  "$PROGRAM" search "$here/../examples/supplier.csv" --depth 100 --pieces 5 --top 10 "$@"
}

search --hz 50,63,80,100,125,160,200,250 | diff "$here/search_supplier_boom.out" -
search --budget 90 \
  --hz 63:3,80:3,100:2,125:2,160,200,250,315,400,500,630,800,1000,1250,1600,2000,2500,3150,4000 |
  diff "$here/search_supplier_wideband.out" -
