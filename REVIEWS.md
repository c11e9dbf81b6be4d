# Reviews

## 2027-01-07, at 97c1a80
One bug, in thousands with `--prices`. None was found in the report in cents.

### Bug: the walk can show a large loss on price as a larger gain
This makes 600 lines, each planned at 10 units for 10,000.00, and each selling 8. Half have no item
price and sold a little off the planned one. The other half sold exactly at their item prices.

```sh
awk 'BEGIN {
  print "quarter,product,units,revenue,currency" > "budget.csv"
  print "date,product,units,revenue,currency" > "sales.csv"
  print "quarter,product,price,currency" > "prices.csv"
  for (i = 0; i < 600; i++) {
    revenue = i < 100 ? 8520 : i < 300 ? 7520 : i < 400 ? 7480 : 8480
    item = "L" i (i < 300 ? "" : "/x")
    print "2026-Q1,L" i ",10,10000,USD" > "budget.csv"
    print "2026-01-05," item ",8," revenue ",USD" > "sales.csv"
    if (i >= 300) print "2026-Q1," item "," revenue / 8 ",USD" > "prices.csv"
  }
}'
tmp/main budget.csv sales.csv --prices prices.csv --thousands
```

- **The right answer** is Price at about `-44` and Product mix at about `+44`. Without `--thousands`
  they're -44,000.00 and +44,000.00, and the ticket asks for amounts rounded to whole thousands.
  NOTES.md lets these two be further out, but allows the wrong sign only for a small figure.
- **The program** shows Price `+100` and Product mix `-100`, in the walk and in the table, with no
  warning and exit code 0. The slide would say that prices helped, when they hurt.
- **How likely it is.** That input is contrived, but the same thing shows on random books. With 200
  lines that sold their planned units, half of them at item prices, the walk's Price was over a
  thousand out in 117 of 200 books. It showed 2,301.96 as `-3`, and -6,600.36 as `0`. Where both
  units and planned prices varied, it stayed within about a thousand.

It bears on NOTES.md's open question about rule 8, which names only lines that sold their planned
units. No line above did.

### For the owner to decide
Each was tried, and could mislead a reader. NOTES.md names all but the last.
- **Two renames of one product can split it.** With `A` to `B` and `A/x` to `C`, a budget of 1,000.00
  for `A/x` and the same sale of `B/x` show as a miss of 1,000.00 on `C`, and 1,000.00 unplanned.
- **A product that moves family leaves the family's budget behind.** With `A/x` to `B/x`, a budget for
  `A` is wholly missed, and a sale of `A/x` is unplanned.
- **An invisible character makes another product.** A sale of `A` with a zero-width space after it is
  unplanned, beside a missed line that looks the same.
- **Unlike units swamp the walk.** Plan 100 bikes at 1,000.00 and 1,000 socks at 5.00, and sell 1,000
  more socks. The gap of +5,000.00 shows as Volume +95,454.54 and Product mix -90,454.54.
- **A row that renames a product to itself is ignored.** With `A` to `B`, the row `A/x,A/x` doesn't
  keep `A/x` out of `B`, and `A,A` isn't refused as a second new name. Should either be?

### What was tried
- About 32,000 random books, with renames, two currencies, item prices, returns, zero lines and many
  exact halves. In cents, every line matched a separate model in exact fractions. In thousands, none
  panicked, rows, columns and causes added up, and the walk's ends and NOTES.md's limits held.
- Odd files: byte-order marks, bare CRs, UTF-16, repeated headings, stray quotes, short and long rows,
  a file cut short, and one pasted in twice. Odd numbers, dates and names, and the largest amount.
- A link, a pipe, a folder and a full disk, and the edges of the options.
- 200,000 lines, and 100,000 lines 17 levels deep, with prices and in thousands. The slowest took 9 s,
  and the largest about 700 MB.

## 2027-01-07, at b1d8232
A second look at the same code, so the bug above still stands. There's one more, which is smaller.
None was found in the report in cents.

### Bug: the "other causes" can show a large gain as a larger loss, with no `--prices`
This makes 195 lines, each planned at 10,000.00, and each selling its planned units.

```sh
awk 'BEGIN {
  print "quarter,product,units,revenue,currency" > "budget.csv"
  print "date,product,units,revenue,currency" > "sales.csv"
  for (i = 0; i < 195; i++) {
    revenue = i < 100 ? 11520 : i < 170 ? 10490 : 9450
    print "2026-Q1,L" i ",10,10000,USD" > "budget.csv"
    print "2026-01-05,L" i ",10," revenue ",USD" > "sales.csv"
  }
}'
tmp/main budget.csv sales.csv --top 100 --thousands
```

- **The right answer** is about `+21  95 other causes`. Without `--thousands` it's +20,550.00, an
  eighth of the gap. NOTES.md lets this figure be further out, but allows the wrong sign only if it's
  small, and README.md warns of a wrong sign only with `--prices`.
- **The program** shows `-25  95 other causes`, with no warning and exit code 0.
- **How likely it is.** That input is contrived, and needs a large `--top`. On random books, the figure
  was up to 2,628 out with the usual 5 causes, and up to 6,137 out with `--top 50`. The largest that
  had the wrong sign was 1,407.15 in size, with `--top 50`.

### For the owner to decide
Each was tried, and could mislead a reader.
- **A shift between currencies is called a price cut.** Plan `A` as 10 units at 100.00 USD and 10 at
  200.00 EUR, with the rate at 1, and sell all 20 in USD at 100.00. No price changed, and the cause is
  Price, -1,000.00, "33.3% below the planned price". NOTES.md names this.
- **An item's code can rename a family.** README.md says to rename each code to its path. If `10` is
  both an item and a family, the rows `10,20/10` and `11,10/11` move the whole family and its budget
  under `20`. A quarter that went just to plan then shows Price -950.00 and Product mix +950.00.
  A name that's used again after a rename is merged in the same way, as NOTES.md says.
- **A row of zeros takes sales away from its family.** With `A` planned at 1,000.00 and `A/x` at 0, a
  sale of `A/x` for 1,000.00 shows as `A` wholly missed, and 1,000.00 unplanned. NOTES.md names this,
  but a budget template may well have zeros for the items that are planned with their family.
- **`--csv` gives neither warning, even on stderr.** With last year's price file, and a budgeted
  quarter that hasn't begun, it prints a price cut and a missed quarter. The text report notes both.
- **The percentage for Exchange rate isn't the move in the rate.** It's of all the line's sales, which
  neither README.md nor NOTES.md says. If the euro halves and is 1% of them, it reads "0.5% below the
  plan's rates". If it rises, and the line's only euros are returns, that reads "below" too.
- **Ditto marks can lose a sale.** If two rows have a bare `"` in a last column that isn't read, CSV
  makes them one row. Three sales of 100.00 came to 200.00, with no warning. A spreadsheet would
  have quoted the marks, so this takes a file that was written some other way.
- **A bad rate outside `--quarter` stops the report.** A negative or repeated rate for 2026-Q2 is
  refused with `--quarter 2026-Q1`. NOTES.md says that rows outside it aren't refused for that, and
  also that a rate must be above zero and given once. Which is meant?
- **In thousands, a quarter or a family that missed can show as ahead, or the reverse.** NOTES.md
  allows it. It happened to 13 rows in 6,000 random books, and to none whose gap was over 277.40.

### What was tried
- 6,000 random books in thousands, with and without `--prices`, against the same books in cents. The
  causes had the same order and words, and the amounts in their explanations were near and of the
  right sign. The text matched the CSV, and `--depth` and the order of the rows changed no figure.
  Without `--prices`, the nearest thousands were kept whenever they added up.
- The wording of causes for net returns, free lines and mixed currencies. Empty files, a quarter with
  no budget, and names such as `Total`, `Other A`, `Pipe 1/2 in`, formulas, and wide or right-to-left
  control characters.
- Repeated and empty headings together with a byte-order mark or line breaks, and the line numbers in
  the messages that follow them.
- Ten million sales took 7 s and 570 MB, and 16,000 columns took 1 s. The first bug's book at 96,000
  lines took 2 s. A single chain of 8,000 renames took 5 s, which grows with the square of its length.
