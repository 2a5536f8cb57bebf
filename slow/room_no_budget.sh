#!/bin/sh
# Checks that nobody has to guess a budget to get an answer from `room`. For drawn rooms, wherever a
# budget can't change the plans, they have to come within ten seconds without it. It needs an
# optimized build:
#
#     stet build -o tmp/absorber && PROGRAM=tmp/absorber slow/room_no_budget.sh
set -eu

folder=$(mktemp -d)
trap 'rm -r "$folder"' EXIT

# Each line has a volume, a wall, the plans to show, the decays, and the area that a perfect absorber
# would need.
awk '
  function draw(low, high) {
    seed = seed * 16807 % 2147483647
    return low * (high / low) ^ (seed / 2147483647)
  }

  BEGIN {
    seed = 20270109
    for (n = 0; n < 60; n++) {
      volume = int(draw(60, 20000)); hz = draw(100, 2000); decay = ""; least = 0
      for (left = int(draw(1, 6)); left > 0 && hz < 6000; left--) {
        goal = int(draw(60, 120)) / 100
        decay = decay "," int(hz) ":1.5:" goal
        area = 0.161 * volume * (1 / goal - 1 / 1.5)
        if (area > least) least = area
        hz *= draw(1.25, 2)
      }

      print volume, int(least * draw(1.5, 3.3)), int(draw(1, 7)), substr(decay, 2), least
    }
  }' > "$folder/rooms"

room() {
  timeout 10 "$PROGRAM" room "$(dirname "$0")/../examples/supplier.csv" --depth 200 --pieces 6 \
    --volume "$volume" --wall "$wall" --top "$top" --decay "$decay" "$@"
}

tried=0
while read -r volume wall top decay least; do
  code=0
  room --budget 10 > "$folder/guessed" 2>&1 || code=$?
  [ "$code" -le 1 ] || { echo "$volume m³, $wall m², $decay: exit code $code"; exit 1; }

  # No dearer stack could come to as little as the last plan.
  awk -v top="$top" -v least="$least" '$1 == top && /:/ && $2 < 10 * least { found = 1 }
    END { exit !found }' "$folder/guessed" || continue
  room > "$folder/out" && cmp "$folder/guessed" "$folder/out" ||
    { echo "$volume m³, $wall m², $top plans, $decay: exit code $?"; exit 1; }
  tried=$((tried + 1))
done < "$folder/rooms"

[ "$tried" -ge 20 ] || { echo "only $tried rooms were tried"; exit 1; }
