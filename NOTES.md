# Notes

## Open questions about the spec
- **Is a shift toward cheaper items inside one budget line price or mix?** The budget has one
  average price for the line and none for its items, so the shift shows as price. So does a shift
  between the currencies that a line sells in. Mix is the shift between budget lines. To see more of
  it as mix, budget in more detail.
- **Can units be compared across families?** They are taken to be: mix is measured against the
  average planned price of all the quarter's lines. If bikes and socks share a budget, volume and
  mix can be large and opposite, though their sum is right either way.
- **Does a budget line of zero count as a budget?** It has no price, so it's taken as "no budget":
  the sales that it covers are unplanned, and don't go to a wider line.
- **Is a product's name ever used again?** It's assumed not to be. A rename has no date, and applies
  to every row of the budget and of the sales.

## Rules that must always hold
1. On every row of the report, the plan and the five effects add up to actual revenue, to the cent.
2. Every row of the report is the sum of the rows nested under it, in every column.
3. No sale is lost or counted twice. It counts against the most specific budget line that covers it,
   or else against none.
4. A product with no budget is shown as unplanned, and never has a price effect.
5. Nothing is blamed that didn't change: the planned units give no volume or mix effect, and the
   planned price gives no price effect.
6. A renamed product is one product, whichever of its names a file uses.
7. A row that can't be understood stops the report. It's never skipped or guessed at.
