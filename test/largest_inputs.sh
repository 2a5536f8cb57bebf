#!/bin/sh
# Runs the built program, $PROGRAM, on a large stock and at the ends of its ranges.
set -eu

{
  echo material,model,thickness_mm,price,flow_resistivity,hole_mm,open_percent
  for mm in $(seq 5 5 95); do echo "air,air,$mm,1,,,"; done
  for n in $(seq 8); do
    for mm in 10 20 25 40 50 75; do
      echo "wool$n,allard_champoux,$mm,$((mm * n / 10 + 1)),$((n * 6000)),,"
    done
    for mm in 3 6 12; do
      echo "board$n,perforated,$mm,$((mm + n)),,$n,$((n / 2)).$((n % 2 * 5))"
    done
  done
} > stock.csv

hz=50,63,80,100,125,160,200,250
"$PROGRAM" search stock.csv --depth 100 --hz $hz --top 100 > out
grep -F 'Compared 7,286,280 stacks' out

# Every proposal's pieces are rows of the stock, and add up to its depth and its cost.
awk -F, '
  NR == FNR { price[$1 ":" $3] = $4; next }
  /^ *[0-9]+  .*:/ {
    count = split($0, word, " "); depth = 0; cost = 0; stacks++
    for (i = 5; i <= count; i += 2) {
      if (!(word[i] in price)) bad = 1
      split(word[i], piece, ":"); depth += piece[2]; cost += price[word[i]]
    }
    if (depth > 100 || depth != word[3] + 0 || cost != word[4] + 0) bad = 1
  }
  END { exit bad || stacks != 100 }
' stock.csv out

# The table's stacks, depths, costs and scores, to compare with the CSV's.
awk '/^ *[0-9]+  .*:/ {
  stack = ""
  for (i = 5; i <= NF; i++) stack = stack $i
  print stack "," $3 "," $4 "," $2
}' out > summary

"$PROGRAM" search stock.csv --depth 10000 --pieces 2 --hz 1,45,11000,20000 > out
"$PROGRAM" predict stock.csv board1:1+wool8:1+air:9998 --hz 1,20000 --angle 89 >> out
"$PROGRAM" predict stock.csv "$(yes wool1:1+air:1 | head -n 5000 | paste -sd+ -)" --angle 0 >> out

# These have the most resonances to look closer at.
"$PROGRAM" predict stock.csv board1:1+air:9999 --hz 20000 >> out
"$PROGRAM" predict stock.csv "$(yes board1:1+air:1 | head -n 5000 | paste -sd+ -)" --hz 20000 >> out
if grep -iE 'nan|inf' out; then exit 1; fi

# The CSV has the most stacks that a search shows, as the table has them, and predict reads them back.
"$PROGRAM" search stock.csv --depth 100 --hz $hz --top 100 --csv > found.csv
cut -d, -f1-4 found.csv | tail -n +2 | diff - summary
"$PROGRAM" predict stock.csv $(cut -d, -f1 summary) --hz $hz --csv | diff - found.csv

# It has a line for each of many stacks, and for the longest.
longest=$(yes wool1:1+air:1 | head -n 5000 | paste -sd+ -)
"$PROGRAM" predict stock.csv $(seq -f wool1:%g 10000) "$longest" --hz 1,20000 --angle 89 --csv > out
awk -F, 'NF != 27 || /NaN|Inf/ { bad = 1 } END { exit bad || NR != 10002 }' out
