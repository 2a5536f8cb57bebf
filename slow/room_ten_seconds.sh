#!/bin/sh
# Checks that `room` answers within ten seconds, with 100 rows, five pieces in 100 mm and eight
# frequencies. It tries stocks that were made to leave it the most to do, and then the drawn cases
# from FIRST to LAST, or 1 to 100. It prints each run's time, and needs an optimized build:
#
#     stet build -o tmp/absorber && PROGRAM=tmp/absorber slow/room_ten_seconds.sh [FIRST LAST]
set -eu

first=${1:-1} last=${2:-100}
folder=$(mktemp -d)
trap 'rm -r "$folder"' EXIT

# Times `room` on the folder's stock. It takes a label, a pattern for the exit code, and options.
time_room() {
  label=$1 expected=$2 code=0
  shift 2
  start=$(date +%s%N)
  timeout 10 "$PROGRAM" room "$folder/stock.csv" --depth 100 --pieces 5 "$@" \
    > "$folder/out" 2>&1 || code=$?
  echo "$label: $((($(date +%s%N) - start) / 1000000)) ms, $*"
  case $code in
    $expected) ;;
    *) echo "exit code $code"; exit 1 ;;
  esac
}

stock() {
  echo material,model,thickness_mm,price,flow_resistivity,hole_mm,open_percent
  for n in $(seq 100); do "$1" "$n"; done
}

mixed() {
  if [ "$1" -le 10 ]; then
    echo "air,air,$((5 * $1)),1,,,"
  elif [ "$1" -le 65 ]; then
    echo "wool$1,allard_champoux,$((5 + $1 * 11 % 36)),$((2 + $1 % 7)),$((1500 * $1 - 12000)),,"
  else
    echo "sheet$1,perforated,$((1 + $1 % 12)),$((7 + $1 % 17)),,$((1 + $1 % 7)),$(($1 % 19)).5"
  fi
}

# Any five of these fit, which makes ten billion stacks. With one price, they tie as well.
graded() { echo "wool$1,allard_champoux,20,$((3 + $1 / 25)).$(($1 % 10)),$((4000 + 900 * $1)),,"; }
one_price() { echo "wool$1,allard_champoux,20,5,$((4000 + 900 * $1)),,"; }

boom=50:1.6:1.1,63:1.4:0.9,80:1.2:0.8,100:1.1:0.7,125:0.9:0.6,160:0.9:0.55,200:0.9:0.5,250:0.9:0.5
high=$(printf '%s:1.3:0.6,' 1000 1250 1600 2000 2500 3150 4000)5000:1.3:0.6
for kind in mixed graded one_price; do
  stock $kind > "$folder/stock.csv"
  for decay in $boom $high; do
    # Each is a volume, a wall and the exit code.
    for room in "80 100 0" "8000 10000 0" "8000 1 1"; do
      set -- $room
      time_room $kind "$3" --top 100 --volume "$1" --wall "$2" --decay "$decay"
    done
  done
done

# Writes a drawn case's stock, and prints its options. Most rows are wools, which leave `room` the
# most to do, though they aren't near copies.
draw_case() {
  awk -v seed="$1" -v stock="$folder/stock.csv" '
    function fraction() { seed = seed * 16807 % 2147483647; return seed / 2147483647 }
    function draw(low, high) { return low * (high / low) ^ fraction() }
    function pick(list, items) { return items[1 + int(split(list, items) * fraction())] }

    BEGIN {
      for (i = 0; i < 4; i++) seed = (seed * 16807 + 1) % 1000003 * (seed % 997 + 1)
      print "material,model,thickness_mm,price,flow_resistivity,hole_mm,open_percent" > stock
      gaps = pick("0 0 5"); sheets = pick("0 0 5 15"); sizes = pick("1 1 5")
      for (i = 1; i <= gaps; i++) printf "air,air,%d,0.%d,,,\n", 5 * i, i > stock
      for (i = 1; i <= sheets; i++)
        printf "s%d,perforated,%d,%.2f,,%.2f,%.2f\n", i, draw(1, 12), draw(5, 30), draw(0.5, 6),
          draw(1, 40) > stock

      wools = (100 - gaps - sheets) / sizes; model = pick("allard_champoux allard_champoux miki")
      low = draw(3000, 30000); high = low * draw(5, 50); is_even = pick("0 1")
      slope = pick("4 4 0 -2"); middle = pick("20 20 15")
      for (i = 0; i < wools; i++) for (k = 0; k < sizes; k++) {
        at = i / (wools - 1); mm = middle + 5 * (k - int(sizes / 2))
        printf "w%d,%s,%d,%.2f,%d,,\n", i, model, mm, (3 + slope * at) * mm / 20,
          is_even ? low + (high - low) * at : low * (high / low) ^ at > stock
      }

      hz = draw(200, 2000); goal = draw(0.7, 1.1); fall = pick("1 0.99 0.95 1.02")
      for (i = 0; i < 8; i++) decay = decay sprintf(",%d:1.5:%.2f", hz * 1.26 ^ i, goal * fall ^ i)
      print "--volume", int(draw(80, 40000)), "--wall", pick("1 10000 10000"),
        "--top", pick("4 100 100"), "--decay", substr(decay, 2)
    }'
}

for number in $(seq "$first" "$last"); do
  options=$(draw_case "$number")
  time_room "case $number" '[01]' $options
done
