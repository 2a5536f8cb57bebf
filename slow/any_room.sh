#!/bin/sh
# Checks that `room` answers within ten seconds on drawn stocks and rooms, with 100 rows, five pieces
# in 100 mm and eight frequencies. Most rows are wools, which leave it the most to do, though they
# aren't near copies. It prints each case's time, and needs an optimized build:
#
#     stet build -o tmp/absorber && PROGRAM=tmp/absorber slow/any_room.sh [FIRST LAST]
set -eu

folder=$(mktemp -d)
trap 'rm -r "$folder"' EXIT

# Writes a case's stock, and prints its options.
draw_case() {
  awk -v seed="$1" -v stock="$folder/stock.csv" '
    function fraction() { seed = seed * 16807 % 2147483647; return seed / 2147483647 }
    function draw(low, high) { return low * (high / low) ^ fraction() }
    function pick(list, items) { return items[1 + int(split(list, items) * fraction())] }

    BEGIN {
      for (i = 0; i < 4; i++) seed = (seed * 16807 + 1) % 1000003 * (seed % 997 + 1)
      print "material,model,thickness_mm,price,flow_resistivity,hole_mm,open_percent" > stock
      gaps = pick("0 0 5"); sheets = pick("0 0 5 15"); sizes = pick("1 1 5")
      for (i = 1; i <= gaps; i++) printf "air,air,%d,0.%d,,,\n", 5 * i, i > stock
      for (i = 1; i <= sheets; i++)
        printf "s%d,perforated,%d,%.2f,,%.2f,%.2f\n", i, draw(1, 12), draw(5, 30), draw(0.5, 6),
          draw(1, 40) > stock

      wools = (100 - gaps - sheets) / sizes; model = pick("allard_champoux allard_champoux miki")
      low = draw(3000, 30000); high = low * draw(5, 50); is_even = pick("0 1")
      slope = pick("4 4 0 -2"); middle = pick("20 20 15")
      for (i = 0; i < wools; i++) for (k = 0; k < sizes; k++) {
        at = i / (wools - 1); mm = middle + 5 * (k - int(sizes / 2))
        printf "w%d,%s,%d,%.2f,%d,,\n", i, model, mm, (3 + slope * at) * mm / 20,
          is_even ? low + (high - low) * at : low * (high / low) ^ at > stock
      }

      hz = draw(200, 2000); goal = draw(0.7, 1.1); fall = pick("1 0.99 0.95 1.02")
      for (i = 0; i < 8; i++) decay = decay sprintf(",%d:1.5:%.2f", hz * 1.26 ^ i, goal * fall ^ i)
      print "--volume", int(draw(80, 40000)), "--wall", pick("1 10000 10000"),
        "--top", pick("4 100 100"), "--decay", substr(decay, 2)
    }'
}

for case in $(seq "${1:-1}" "${2:-100}"); do
  options=$(draw_case "$case")
  code=0
  start=$(date +%s%N)
  timeout 10 "$PROGRAM" room "$folder/stock.csv" --depth 100 --pieces 5 $options \
    > "$folder/out" 2>&1 || code=$?
  echo "case $case: $((($(date +%s%N) - start) / 1000000)) ms, $options"
  [ "$code" -le 1 ] || { echo "exit code $code"; exit 1; }
done
