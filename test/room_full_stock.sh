#!/bin/sh
# Runs the built program, $PROGRAM, on rooms with a 100-row stock, five pieces in 100 mm and eight
# frequencies. Each takes a few seconds in the unoptimized build that scripts get, and
# slow/room_ten_seconds.sh times the real one.
# room_full_stock.out was printed by a build that had no ceilings, and so sifted every stack.
set -eu

here=$(dirname "$0")
{
  cat "$here/../examples/supplier.csv"
  echo air,air,5,0.50,,,
  for mm in 20 40 60; do echo "dense,allard_champoux,$mm,$((mm * 3 / 20 + 1)),40000,,"; done
} > supplier.csv

room() {
  timeout 60 "$PROGRAM" room "$@" --depth 100 --pieces 5 2>&1 || echo "exit code $?"
}

boom=50:1.6:1.1,63:1.4:0.9,80:1.2:0.8,100:1.1:0.7,125:0.9:0.6,160:0.9:0.55,200:0.9:0.5,250:0.9:0.5
wide=63:1.2:1,125:1.3:0.8,250:1.3:0.65,500:1.2:0.6,1000:1.2:0.6,2000:1.2:0.6,3000:1.1:0.6,4000:1.1:0.6
{
  room supplier.csv --volume 80 --wall 100 --decay $boom
  room supplier.csv --volume 80 --wall 8 --decay $boom
  room supplier.csv --volume 900 --wall 600 --decay $wide --top 100
  room supplier.csv --volume 100000 --wall 10000 --decay $wide --budget 40
  room supplier.csv --volume 80 --wall 100 --decay "${boom%,*},20:2:1"
} | diff "$here/room_full_stock.out" -

# Millions of these stacks tie in all but their order.
{
  echo material,model,thickness_mm,price,flow_resistivity
  for n in $(seq 50); do echo "wool$n,allard_champoux,20,5,$((4000 + 1000 * n))"; done
} > alike.csv

room alike.csv --volume 40 --wall 100 --decay $boom > out
grep -E '^2 +225.00 +9 +100 +25.00 ' out || { cat out; exit 1; }
