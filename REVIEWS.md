# Reviews

## 2027-01-09, at 089ba81
One bug, in how long `room` takes. No wrong answer or panic was seen.

### Bug: `room` takes up to minutes where it's promised ten seconds
The input is 20 wools from 5,000 to 100,000 Pa·s/m², each 17% above the last, in five thicknesses,
and a hall that rings in the treble:

    awk 'BEGIN { print "material,model,thickness_mm,price,flow_resistivity"
      for (i = 0; i < 20; i++) for (t = 10; t <= 30; t += 5)
        printf "w%d,allard_champoux,%d,%.2f,%d\n", i, t, (3 + i / 5) * t / 20, 5000 * 20 ^ (i / 19)
    }' > tmp/wools.csv
    tmp/main room tmp/wools.csv --depth 100 --pieces 5 --volume 8000 --wall 2000 --decay \
      1000:1.5:1,1250:1.5:1,1600:1.5:1,2000:1.5:1,2500:1.5:1,3150:1.5:0.9,4000:1.5:0.8,5000:1.5:0.7

**The right answer** comes within ten seconds. NOTES.md promises that for 100 rows, five pieces in
100 mm and eight frequencies, whether or not a plan fits. It excuses only near copies, which in
README.md are wools that are all within 5% of each other.

**It took 61 and 65 s** in two runs, on four cores with AVX-512, and then listed four plans that are
each a single 10 mm piece. slow/ten_seconds.sh passes on the same machine, in 10 s for all 18 runs.

| The same command, but with | Time |
|-|-|
| `--wall 500`, so that no plan fits | 60 s |
| `--volume 80`, `500` and `2000` | 17 s, 0.2 s and 17 s |
| 100 wools of 20 mm, from 5,000 to 55,000 Pa·s/m² in equal steps, for which README.md gives 1.5 to 7 s | 83 s |
| 100 wools of 20 mm, from 5,000 to 500,000 Pa·s/m² in equal ratios | 141 s |
| examples/supplier.csv | 0.6 s |

### For the owner to decide
README.md or NOTES.md names each of these, and each was seen.
- **A name can reach a spreadsheet as a formula.** A material named `=1*2` gives the CSV cell
  `=1*2:50`. That matters if a price list comes from someone else.
- **A starred cell in the CSV isn't the plain number that the ticket asks for.** With the example
  stock, `foam:50` has `0.032*` at 50 Hz, which a chart may drop or draw as 0. It's the open question
  in NOTES.md.
- **A long `search` gives no sign of how long it will be.** With the wools above,
  `--depth 100 --pieces 5 --hz 5000` took 25 s. With the example stock,
  `--depth 300 --hz 125,1000,4000` took 1.5 s with 8 pieces, and was stopped at 25 s with 12.

### What else was tried
- About 22,000 drawn searches and rooms, of which 12,000 had stacks to show, against a separate brute
  force over `predict`'s scores. They had up to 12 rows and 9 pieces, with free and equal prices,
  twin materials, and properties from the whole of each range. Scores, costs, order, stars, areas,
  decays and the least wall all agreed, and so did the search's CSV with its table. One curve from
  each search was within 0.001 of a separately written transfer matrix.
- Stocks with a byte-order mark, CRLF, blank, short, long or cut rows, extra or repeated columns,
  the same content twice, other encodings and odd numbers, and through a link or a pipe. Each was
  read rightly or refused.
- Names with quotes, commas, `=`, `@`, and invisible or wide characters, from the search's CSV back
  into `predict`. Output to a full disk or a closed descriptor exits with 3.
- A stock of 1,020 rows (9 s), 2,000 frequencies (4 s), and rooms with stocks that are all free, all
  one price, or only sheets and gaps (each under a second). A stock of near copies took 58 s.
