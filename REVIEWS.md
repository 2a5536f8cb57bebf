# Reviews

## 2027-01-09, at 089ba81
One bug, in how long `room` takes. No wrong answer or panic was seen.

### Bug: `room` takes up to minutes where it's promised ten seconds
The input is 20 wools from 5,000 to 100,000 Pa·s/m², each 17% above the last, in five thicknesses,
and a hall that rings in the treble:

    awk 'BEGIN { print "material,model,thickness_mm,price,flow_resistivity"
      for (i = 0; i < 20; i++) for (t = 10; t <= 30; t += 5)
        printf "w%d,allard_champoux,%d,%.2f,%d\n", i, t, (3 + i / 5) * t / 20, 5000 * 20 ^ (i / 19)
    }' > tmp/wools.csv
    tmp/main room tmp/wools.csv --depth 100 --pieces 5 --volume 8000 --wall 2000 --decay \
      1000:1.5:1,1250:1.5:1,1600:1.5:1,2000:1.5:1,2500:1.5:1,3150:1.5:0.9,4000:1.5:0.8,5000:1.5:0.7

**The right answer** comes within ten seconds. NOTES.md promises that for 100 rows, five pieces in
100 mm and eight frequencies, whether or not a plan fits. It excuses only near copies, which in
README.md are wools that are all within 5% of each other.

**It took 61 and 65 s** in two runs, on four cores with AVX-512, and then listed four plans that are
each a single 10 mm piece. slow/ten_seconds.sh passes on the same machine, in 10 s for all 18 runs.

| The same command, but with | Time |
|-|-|
| `--wall 500`, so that no plan fits | 60 s |
| `--volume 80`, `500` and `2000` | 17 s, 0.2 s and 17 s |
| 100 wools of 20 mm, from 5,000 to 55,000 Pa·s/m² in equal steps, for which README.md gives 1.5 to 7 s | 83 s |
| 100 wools of 20 mm, from 5,000 to 500,000 Pa·s/m² in equal ratios | 141 s |
| examples/supplier.csv | 0.6 s |

### For the owner to decide
README.md or NOTES.md names each of these, and each was seen.
- **A name can reach a spreadsheet as a formula.** A material named `=1*2` gives the CSV cell
  `=1*2:50`. That matters if a price list comes from someone else.
- **A starred cell in the CSV isn't the plain number that the ticket asks for.** With the example
  stock, `foam:50` has `0.032*` at 50 Hz, which a chart may drop or draw as 0. It's the open question
  in NOTES.md.
- **A long `search` gives no sign of how long it will be.** With the wools above,
  `--depth 100 --pieces 5 --hz 5000` took 25 s. With the example stock,
  `--depth 300 --hz 125,1000,4000` took 1.5 s with 8 pieces, and was stopped at 25 s with 12.

### What else was tried
- About 22,000 drawn searches and rooms, of which 12,000 had stacks to show, against a separate brute
  force over `predict`'s scores. They had up to 12 rows and 9 pieces, with free and equal prices,
  twin materials, and properties from the whole of each range. Scores, costs, order, stars, areas,
  decays and the least wall all agreed, and so did the search's CSV with its table. One curve from
  each search was within 0.001 of a separately written transfer matrix.
- Stocks with a byte-order mark, CRLF, blank, short, long or cut rows, extra or repeated columns,
  the same content twice, other encodings and odd numbers, and through a link or a pipe. Each was
  read rightly or refused.
- Names with quotes, commas, `=`, `@`, and invisible or wide characters, from the search's CSV back
  into `predict`. Output to a full disk or a closed descriptor exits with 3.
- A stock of 1,020 rows (9 s), 2,000 frequencies (4 s), and rooms with stocks that are all free, all
  one price, or only sheets and gaps (each under a second). A stock of near copies took 58 s.

## 2027-01-09, a second review, at f37f580
Two bugs: a long wait, and a wrong count. No wrong stack, score, plan or panic was seen. The code is
the same as in the review above, so its bug is still open.

### Bug: `room` takes minutes on the example supplier's list, to show one thin piece
    tmp/main room examples/supplier.csv --depth 200 --pieces 6 --top 1 --volume 8000 --wall 3000 \
      --decay 1000:1.5:1,2000:1.5:1,4000:1.5:0.8

**The right answer** is 1,349 m² of `wool3:10` for 2671.02, and seconds would do. Even a perfect
absorber would need 752 m² here, so no stack that costs over 3.55 a m² can be cheaper. With
`--budget 5` added, the program gives that plan in under 0.1 s.

**It took 219 s** to give the same plan, on four cores with AVX-512, and 7 s with `--pieces 5`. This
is outside the ten seconds' promise, which is for five pieces in 100 mm. But it needs no unusual
stock, and README.md's only times for a supplier's list in `room` are 0.02 to 0.7 s.

### Bug: "Compared N stacks" counts a layer once for each of several ways to cut it
    printf '%s\n' material,model,thickness_mm,price,flow_resistivity \
      glass,allard_champoux,50,5.60,9000 glass,allard_champoux,100,11.90,9000 > tmp/two.csv
    tmp/main search tmp/two.csv --depth 100 --hz 125 --top 100

**The right answer** is "Compared 2 stacks", for 50 and 100 mm of glass. NOTES.md says that stacks
that differ only in how a layer is cut into pieces count as one.

**It printed "Compared 3 stacks",** and then listed all that there are, which is two. With 11.00 in
place of 11.90 it prints 2, though there's no budget. Only the count is wrong, so the harm is small.

| Search | Printed | Different stacks |
|-|-|-|
| README.md's first example | 8,156 | 8,155 |
| examples/stock.csv, `--depth 200 --hz 125` | 35,084 | 34,628 |
| tmp/two.csv, `--depth 10000 --pieces 10000 --hz 125` | 10,200 | 200 |

### For the owner to decide
- **A search in the treble is far slower than README.md's table suggests.** The table gives 0.12 and
  1.5 s for five pieces of examples/supplier.csv in 200 mm. With `--hz 500,1000,2000,4000` that took
  7 s, and with `--hz 2000,2500,3150,4000,5000,6300` it took 33 and 40 s. README.md says that a search
  is slower when very many stacks come close to the best, but not that ordinary treble does this.

### What else was tried
- 276 drawn searches and rooms on full-size stocks, of up to 216 million stacks each, against a
  separate program that visits every stack and has `predict` score those that come close. The scores,
  costs, order, areas and least wall agreed. That program starts from 48 angles, so it could miss a
  stack that's only good through a very narrow resonance.
- 2,861 drawn searches and rooms, each with AVX-512, without it, and on one core. All three printed
  the same bytes, ties and all.
- 916 stacks of up to four sheets, over gaps of up to 1.6 m or wool, against a separate sum over
  20,000 angles or more. Each printed score was within 0.0005.
- About 2,000 timed runs on the two example stocks. Those within the ten seconds' promise, all on
  examples/supplier.csv, each took under 4 s. Eighteen others took longer, all with five pieces in
  150 mm or more, and nearly all in the treble.
- Options that are misspelled, empty, signed, at their limits or written with `=`, and names that
  begin or end with unusual spaces. Each was read rightly or refused.
- A room with 496 frequencies (4 s), and `--pieces 10000` in 10,000 mm with 1 mm pieces and a small
  budget (3 s, but 1.6 GB).
