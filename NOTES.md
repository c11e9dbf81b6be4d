# Notes

## Open questions about the spec
None.

## Rules that must always hold
1. On every row of the report, the plan and the five effects add up to actual revenue, to the cent.
   The causes add up to the gap too, counting any Rounding line.
2. Every row of the report is the sum of the rows nested under it, in every column.
3. No sale is lost or counted twice. It counts against the most specific budget line that covers it,
   or else against none.
4. A product with no budget is shown as unplanned, and never has a price effect.
5. Nothing is blamed that didn't change: the planned units give no volume effect and no mix but item
   mix, the planned price gives no price effect, and the planned rate gives no exchange effect. A
   sale's planned price is its item price, or else its line's. So a line whose sales were all made
   at their item prices has no price effect, however its items shifted.
6. A renamed product is one product, whichever of its names a file uses.
7. A row that can't be understood stops the report. It's never skipped or guessed at.
8. Item prices only move money between a line's price and its mix. The other columns stay the same
   to the cent, and without `--prices` there's no item mix.
9. With `--thousands`, rules 1 to 7 hold for the figures as they're shown. Planned and actual revenue
   in the walk are the exact totals to the nearest thousand, with halves going away from zero. Every
   effect and cause, including the other causes, is at most a thousand from its exact amount.
   Rule 8 is about exact amounts, so adding `--prices` may change which way any column is rounded.

## Other rules
- Names are compared exactly, including their case, apart from spaces around each part and whether
  an accent is saved as one character or two. So `Bikes` and `bikes` are two products, as are names
  that differ by an invisible character. Headers and currency codes may be in any case.
- A budget line covers sales in every currency. It may have one row for each currency, and those are
  added together. A second row in the same currency is refused, even if it only has the same name
  after renaming.
- A budget can't be negative, or have revenue with no units.
- Units are compared across families, since the average price is that of all the quarter's lines.
  Where bikes and socks share a budget, volume and mix can be large and opposite.
- A different price for the same quarter, product and currency is refused with its line, even if the
  two only meet after renaming. The same price may be repeated.
- A sale that was invoiced to the nearest cent isn't exactly at a 4-place item price, and the
  difference is price. So 1,000 sales of one bolt for 0.12, against 0.1221, have a price effect of
  -2.10.
- A price that no sale uses changes nothing, and needs no rate.
- A shift between the currencies that a line sells in shows as price, unless its sales have item
  prices.
- A sale with revenue and no units, such as a rebate, is a price effect on its budget line. Rebates
  and returns take an item price, and are counted in the warning if they lack one.
- Two new names for one product are refused. So is a loop, which is any chain that uses one rename
  twice. A row that renames a product to itself is neither. It's ignored, and doesn't keep the product
  out of its family's rename.
- A rename has no date, and applies to every row of the budget, the sales and the prices. So a name
  can't be used again, and renaming `A` to `A/Classic` is a loop.
- A product that moves to another family only takes its budget along if it has its own line. If
  `A/x` is renamed to `B/x` and only `A` is budgeted, its sales count against `B` or are unplanned.
- A product's own rename comes before its family's, but doesn't apply under the family's new name.
  Given `A` to `B` and `A/x` to `C`, a sale of `B/x` stays `B/x`.
- An unplanned sale in a foreign currency needs a plan rate too, though it changes no figure.
- A rate that isn't above zero, or is given twice, is refused even outside `--quarter`. The report's
  own currency can only have the rate 1.
- Sales are converted exactly. Each value is rounded once for each budget line or unplanned product,
  with halves going away from zero, and the effects are differences between those. So actual revenue
  can differ from books that round each invoice, by up to half a cent a sale.
- Rounding can move up to two cents a line between volume and mix, which adds up over many lines.
- A converted amount, a line's value at its planned, average or item prices, or a listed product's
  price effect, is refused above about 92 quadrillion.
- A line's volume and mix are one cause, without its item mix, which is another. Within a line, causes
  of the same size go Price, Volume and mix, Item mix, Exchange rate.
- The effect of the product that a Price cause names covers the sales that took that product's price,
  in every currency. It's worked out exactly, and then rounded once. Ties in those cents go by name,
  in the table's order.
- A `--quarter` with no budget and no sales is refused. Rows of the budget, the sales and the prices
  outside `--quarter` must still be readable, but need no rates, and aren't refused for being negative
  or given twice.
- A control character in a name is printed as `�`, in the text and in the CSV.
