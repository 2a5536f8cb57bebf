# Notes

## Open questions
- **What does "never decide the ranking" do to a stack that's out of range at only some of the
  frequencies that matter?** Here it stays in the running, and gets no credit at those frequencies.
  Averaging over the rest would reward a stack for being unknown where the job is hardest, and
  dropping it would lose a material over one frequency.
- **Which models, and which ranges?** SPEC.md names none. The formulas and the two porous ranges in
  README.md were written without the papers at hand, so an acoustician should check them. The
  sheets' quarter-wavelength limit is this program's own.
- **What tolerance?** SPEC.md gives none. It's 0.001 of absorption, a tenth of the last printed digit.

## Rules that must always hold
1. Every stack that's proposed fits my depth, in whole millimeters, and my budget if I gave one.
2. Every layer that's proposed is a thickness that's in stock, and the cost is the sum of their prices.
3. A result outside a model's range is always flagged, and its value never moves a stack up or down.
4. The absorption that I'm shown is within 0.001 of the plain version's.
5. No stack that I could have built beats the ones that I'm shown.
