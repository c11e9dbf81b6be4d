# Notes

## Open questions about the spec
- **Is a shift toward cheaper items inside one budget line price or mix?** The budget has one
  average price for the line and none for its items, so the shift shows as price. So does a shift
  between the currencies that a line sells in. Mix is the shift between budget lines. To see more of
  it as mix, budget in more detail.
- **Can units be compared across families?** They are taken to be: mix is measured against the
  average planned price of all the quarter's lines. If bikes and socks share a budget, volume and
  mix can be large and opposite, though their sum is right either way.
- **Does a budget line of zero count as a budget?** It has no price, so it's taken as "no budget":
  the sales that it covers are unplanned, and don't go to a wider line.
- **Is a product's name ever used again?** It's assumed not to be. A rename has no date, and applies
  to every row of the budget and of the sales. So renaming `A` to `A/Classic` is refused as a loop.
- **Are the budget's quarters calendar quarters?** They're taken to be, so 2026-Q1 is January to
  March. With a fiscal year that starts elsewhere, sales would meet the wrong quarter's budget, and
  nothing would say so. That would need an option for the year's first month.
- **Must actual revenue tie to books that round each invoice?** It's taken not to: foreign sales are
  added exactly, and rounded once for each line. So it can differ from such books by up to half a
  cent for each sale, and moves by up to half a cent for each line if the budget is divided
  differently. Tying to them without blaming the exchange rate would need a sixth effect, rounding.
- **May rounding show as mix?** Each line is rounded by itself, which can move up to two cents a
  line between volume and mix. It can add up: 4,000 lines of one unit that all sold nothing showed a
  mix of 20.00. Sharing out the quarter's cents would end that, but a line's figures would then
  depend on how its neighbors round.
- **Does a product's budget move with it to another family?** Only if it has its own line. If `A/x`
  is renamed to `B/x` and only `A` is budgeted, its sales count against `B` or are unplanned, and
  `A` misses. The alternative is to fall back on the line that covered the old name.
- **Does a product's own rename apply under its family's new name?** It doesn't. Given `A` to `B` and
  `A/x` to `C`, a sale of `B/x` stays `B/x` and doesn't count against `C`, unless the table renames
  that too. Without dates, it can't be told from a new product.
- **Should two budget rows be added when a rename merges their products?** They're refused if they
  have the same currency, since they may be one budget that was entered under both names.
- **Are `Bikes` and `bikes` one product?** They're taken to be two, as are names that differ by a
  no-break space or an invisible character. The sales of the one with no budget show as unplanned.
- **Should an unplanned sale need a plan rate?** It does, as every foreign sale does, though that
  rate changes none of its figures. So a market that the plan didn't foresee needs a made-up one.

## Rules that must always hold
1. On every row of the report, the plan and the five effects add up to actual revenue, to the cent.
2. Every row of the report is the sum of the rows nested under it, in every column.
3. No sale is lost or counted twice. It counts against the most specific budget line that covers it,
   or else against none.
4. A product with no budget is shown as unplanned, and never has a price effect.
5. Nothing is blamed that didn't change: the planned units give no volume or mix effect, the planned
   price gives no price effect, and the planned rate gives no exchange effect.
6. A renamed product is one product, whichever of its names a file uses.
7. A row that can't be understood stops the report. It's never skipped or guessed at.

## Other rules
- Names are compared exactly, including their case, apart from spaces around each part and whether
  an accent is saved as one character or two. Headers and currency codes may be in any case.
- A budget line covers sales in every currency. It may have one row for each currency, and those are
  added together. A second row in the same currency is refused, even if it only has the same name
  after renaming.
- A budget can't be negative, or have revenue with no units.
- A sale with revenue and no units, such as a rebate, is a price effect on its budget line.
- A product's own rename comes before its family's. Two new names for one product are refused. So is
  a loop, which is any chain that uses one rename twice.
- A rate must be above zero and given once, and the report's own currency can only have the rate 1.
- Sales are converted exactly. Each value is rounded once for each budget line or unplanned product,
  with halves going away from zero, and the effects are differences between those.
- A converted amount, or a line's value at a planned or average price, is refused above about 92
  quadrillion.
- Causes are ranked by size, whether they helped or hurt, for each line in each quarter. A line's
  volume and mix are one cause.
- "Other Bikes" in the table is the entry for `Bikes` itself, when narrower rows stand beside it.
- A budgeted quarter with no row in the sales file counts as missed, and the text report says so.
- A `--quarter` with no budget and no sales is refused. Rows outside `--quarter` must still be
  readable, but need no rates.
- A control character in a name is printed as `�`, in the text and in the CSV.
