# Notes

## Rules that must always hold
1. Every stack that's proposed fits my depth, in whole millimeters, and my budget if I gave one.
2. Every layer that's proposed is a thickness that's in stock, and the cost is the sum of their prices.
3. A value outside a model's range is always flagged, and gets no credit. It never moves a stack up or
   down, shortens a decay or changes a plan. Its stack stays in the running, unless it's out of range
   at every target. Then it has no score, and is never proposed.
4. The absorption that I'm shown is within 0.001 of the plain version's.
5. No stack that I could have built, within my limits, beats the ones that I'm shown, going by the
   scores that `predict` prints.
6. Every plan for a room meets every goal, within my wall and my other limits, and one square meter
   less wouldn't.
7. No plan that I could have built is cheaper than one I'm shown while needing no more wall, and the
   list stops early only when none needs less.
8. No proposal or plan has an air gap in front, and such stacks don't count in rules 5 and 7.
9. No stack in the CSV begins with `=`, `@`, `+` or `-`. A name is never altered, so that `predict`
   can read it back. Instead a stock is refused if a name begins with `-`, `=` or `@`, even after
   spaces, or has a `+`, a `:` or a control character. Before `=` or `@`, that goes for Unicode's
   other spaces too.
10. The count of stacks is the number of different stacks within my limits, whether they were scored
    or ruled out. If there are too many to count quickly, it says "at least", and is never too high.
    A stack counts if any one way of cutting it keeps both the number of pieces and the budget. One
    that could never be proposed doesn't.

## Other rules
- Scores are rounded to 0.001 before they're compared. A tie goes to the cheaper stack, then the
  thinner, and then the one with fewer pieces. If that's a tie too, the order is the same on every run.
  Between plans, a tie in total goes to the smaller area, and then as a tie in scores does.
- Stacks that differ only in how a layer is cut into pieces count as one, and the cheapest is shown.
  Materials with the same model and properties are one material here, whatever they're called.
- A sheet needs air or a porous material right behind it, in `predict` too.
- `predict` takes thicknesses that aren't stocked, and then shows no cost. It keeps the given order.
- A frequency that's listed twice counts twice in `--hz`, and is refused in `--decay`. An option
  that's given twice is refused.
- Out of range, Miki's model can give a negative absorption, which is printed as it is, with its `*`.
- In the CSV, a value that rounds to zero has no minus sign, only a cell with a comma or a double
  quote is quoted, and each line ends with a newline alone. `--csv` doesn't change the message or the
  exit code of a run that fails.
- A material's rows have to agree on its model and properties, and can't repeat a thickness. A stock
  with no rows is refused.
- Inputs are refused outside these limits: 1 to 20,000 Hz, 1 to 10,000 mm for a piece or a stack,
  100 to 10,000,000 Pa·s/m², holes of 0.05 to 100 mm, 0.01 to 78% open, prices up to a billion,
  weights up to a million, and 100 stacks shown. `--pieces` has no limit. A room has 1 to 100,000 m³,
  1 to 10,000 whole m² of free wall, and decays and goals of 0.05 to 30 s. Frequencies, holes,
  prices, volumes and times have up to two decimals.
- A plan's area is worked out exactly. Only the decays that are printed are rounded, to 0.01 s with
  halves going up.
- `room` names a material as left out if each of its stocked thicknesses is out of range at some
  frequency that needs help, whether or not they fit the limits. Names are in the stock's order.
- If no plan fits, `room` gives the least wall that would do, even if it's over 10,000 m². It says
  "no area is enough" if no stack within the other limits absorbs at each frequency that needs help.
- With a 100-row stock, five pieces in 100 mm and eight frequencies, `room` answers within ten
  seconds, whether or not a plan fits. Nobody has to guess a budget to get the cheapest few plans in
  that time, even from the example supplier's list with six pieces in 200 mm. Where `room` can't be
  both exact and in time, it stays exact, and README.md gives that limit with a measured time.
