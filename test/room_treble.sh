#!/bin/sh
# Runs the built program, $PROGRAM, on a hall that rings in the treble, with stocks of wools in which
# millions of stacks come within a hundredth of the best. room_treble.out was printed by a build that
# had no cap on a plan's total and only wide bands, and so took minutes.
set -eu

awk 'BEGIN { print "material,model,thickness_mm,price,flow_resistivity"
  for (i = 0; i < 20; i++) for (t = 10; t <= 30; t += 5)
    printf "w%d,allard_champoux,%d,%.2f,%d\n", i, t, (3 + i / 5) * t / 20, 5000 * 20 ^ (i / 19)
}' > twenty.csv

awk 'BEGIN { print "material,model,thickness_mm,price,flow_resistivity"
  for (i = 0; i < 100; i++)
    printf "w%d,allard_champoux,20,%.2f,%d\n", i, 3 + 0.04 * i, 5000 + 50000 * i / 99
}' > hundred.csv

decay=1000:1.5:1,1250:1.5:1,1600:1.5:1,2000:1.5:1,2500:1.5:1,3150:1.5:0.9,4000:1.5:0.8,5000:1.5:0.7
room() {
  timeout 60 "$PROGRAM" room "$@" --depth 100 --pieces 5 --decay $decay 2>&1 || echo "exit code $?"
}

{
  room twenty.csv --volume 8000 --wall 2000
  room twenty.csv --volume 80 --wall 2000
  room twenty.csv --volume 8000 --wall 500
  room hundred.csv --volume 8000 --wall 2000
  room hundred.csv --volume 8000 --wall 1010
} | diff "$(dirname "$0")/room_treble.out" -

# With air gaps, and a wall that only the very best stacks fit. room_treble_gaps.out came with a
# ticket, as what the program printed then.
awk 'BEGIN { print "material,model,thickness_mm,price,flow_resistivity,hole_mm,open_percent"
  for (t = 10; t <= 30; t += 10) printf "air,air,%d,%.2f,,,\n", t, 0.3 + t / 50
  for (i = 0; i < 15; i++) for (t = 10; t <= 30; t += 5)
    printf "w%d,allard_champoux,%d,%.2f,%.0f,,\n", i, t, (3 + i / 5) * t / 20, 5000 * 20 ^ (i / 14)
}' > gaps.csv

decay=1000:1.5:1,2000:1.5:1,4000:1.5:0.8,5000:1.5:0.7
room gaps.csv --volume 8000 --wall 996 --top 100 | diff "$(dirname "$0")/room_treble_gaps.out" -
