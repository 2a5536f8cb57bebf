#!/bin/sh
# Checks that `room` answers within ten seconds, with 100 rows, five pieces in 100 mm and eight
# frequencies, on stocks that leave it the most to do. It needs an optimized build:
#
#     stet build -o tmp/absorber && PROGRAM=tmp/absorber slow/ten_seconds.sh
set -eu

folder=$(mktemp -d)
trap 'rm -r "$folder"' EXIT

stock() {
  echo material,model,thickness_mm,price,flow_resistivity,hole_mm,open_percent
  for n in $(seq 100); do "$1" "$n"; done
}

mixed() {
  if [ "$1" -le 10 ]; then
    echo "air,air,$((5 * $1)),1,,,"
  elif [ "$1" -le 65 ]; then
    echo "wool$1,allard_champoux,$((5 + $1 * 11 % 36)),$((2 + $1 % 7)),$((1500 * $1 - 12000)),,"
  else
    echo "sheet$1,perforated,$((1 + $1 % 12)),$((7 + $1 % 17)),,$((1 + $1 % 7)),$(($1 % 19)).5"
  fi
}

# Any five of these fit, which makes ten billion stacks. With one price, they tie as well.
graded() { echo "wool$1,allard_champoux,20,$((3 + $1 / 25)).$(($1 % 10)),$((4000 + 900 * $1)),,"; }
one_price() { echo "wool$1,allard_champoux,20,5,$((4000 + 900 * $1)),,"; }

boom=50:1.6:1.1,63:1.4:0.9,80:1.2:0.8,100:1.1:0.7,125:0.9:0.6,160:0.9:0.55,200:0.9:0.5,250:0.9:0.5
high=$(printf '%s:1.3:0.6,' 1000 1250 1600 2000 2500 3150 4000)5000:1.3:0.6
for kind in mixed graded one_price; do
  stock $kind > "$folder/stock.csv"
  for decay in $boom $high; do
    # Each is a volume, a wall and the exit code.
    for room in "80 100 0" "8000 10000 0" "8000 1 1"; do
      set -- $room
      code=0
      timeout 10 "$PROGRAM" room "$folder/stock.csv" --depth 100 --pieces 5 --top 100 \
        --volume "$1" --wall "$2" --decay "$decay" > "$folder/out" 2>&1 || code=$?
      [ "$code" = "$3" ] || { echo "$kind, $1 m³, $2 m², $decay: exit code $code"; exit 1; }
    done
  done
done
