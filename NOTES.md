# Notes

## Open questions
- **What does "never decide the ranking" do to a stack that's out of range at only some of the
  frequencies that matter?** Here it stays in the running, and gets no credit at those frequencies.
  Averaging over the rest would reward a stack for being unknown where the job is hardest, and
  dropping it would lose a material over one frequency. But the range itself then moves a stack: with
  the sample stock at 100 and 125 Hz, `foam:50+foam:50` scores 0.197, where its curve averages 0.35.
- **Which models, and which ranges?** SPEC.md names none. The formulas and the two porous ranges in
  README.md were written without the papers at hand, so an acoustician should check them. The
  sheets' quarter-wavelength limit is this program's own.
- **What tolerance?** SPEC.md gives none. It's 0.001 of absorption, a tenth of the last printed digit.
- **Should `--pieces` have a limit?** It has none, and a large one runs on with nothing on the screen.
  A boom in 100 mm, with examples/supplier.csv, takes 14 s with 9 pieces and 86 s with 10. A limit
  would also refuse small stocks, for which any number is quick.
- **May a proposal have an air gap in front?** Here it may not, since that only moves the wall into
  the room. But `predict` credits the air's own loss: at 8 kHz, 3 m of it adds 0.008 to a thin felt.

## Rules that must always hold
1. Every stack that's proposed fits my depth, in whole millimeters, and my budget if I gave one.
2. Every layer that's proposed is a thickness that's in stock, and the cost is the sum of their prices.
3. A result outside a model's range is always flagged, and its value never moves a stack up or down.
4. The absorption that I'm shown is within 0.001 of the plain version's.
5. No stack that I could have built, within my limits, beats the ones that I'm shown, going by the
   scores that `predict` prints. Stacks with an air gap in front don't count.

## Other rules
- Scores are rounded to 0.001 before they're compared. A tie goes to the cheaper stack, then the
  thinner, and then the one with fewer pieces. If that's a tie too, the order is the same on every run.
- The number of stacks that were compared includes those that were ruled out without being scored.
  If there are too many to count quickly, it says "at least".
- A stack that's out of range at every target has no score, and is never proposed.
- Stacks that differ only in how a layer is cut into pieces count as one, and the cheapest is shown.
  Materials with the same model and properties are one material here, whatever they're called.
- No proposal has an air gap in front.
- A sheet needs air or a porous material right behind it, in `predict` too.
- `predict` takes thicknesses that aren't stocked, and then shows no cost. It keeps the given order.
- A frequency that's listed twice counts twice. An option that's given twice is refused.
- Out of range, Miki's model can give a negative absorption, which is printed as it is, with its `*`.
- A material's name can't begin with `-`, or have a `+`, a `:` or a control character. Its rows have
  to agree on its model and properties, and can't repeat a thickness. A stock with no rows is refused.
- Inputs are refused outside these limits: 1 to 20,000 Hz, 1 to 10,000 mm for a piece or a stack,
  100 to 10,000,000 Pa·s/m², holes of 0.05 to 100 mm, 0.01 to 78% open, prices up to a billion,
  weights up to a million, and 100 stacks shown. Frequencies, holes and prices have up to two decimals.
