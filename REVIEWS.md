# Reviews

## 2027-01-07, at 97c1a80
One bug, in thousands with `--prices`. None was found in the report in cents.

### Bug: the walk can show a large loss on price as a larger gain
This makes 600 lines, each planned at 10 units for 10,000.00, and each selling 8. Half have no item
price and sold a little off the planned one. The other half sold exactly at their item prices.

```sh
awk 'BEGIN {
  print "quarter,product,units,revenue,currency" > "budget.csv"
  print "date,product,units,revenue,currency" > "sales.csv"
  print "quarter,product,price,currency" > "prices.csv"
  for (i = 0; i < 600; i++) {
    revenue = i < 100 ? 8520 : i < 300 ? 7520 : i < 400 ? 7480 : 8480
    item = "L" i (i < 300 ? "" : "/x")
    print "2026-Q1,L" i ",10,10000,USD" > "budget.csv"
    print "2026-01-05," item ",8," revenue ",USD" > "sales.csv"
    if (i >= 300) print "2026-Q1," item "," revenue / 8 ",USD" > "prices.csv"
  }
}'
tmp/main budget.csv sales.csv --prices prices.csv --thousands
```

- **The right answer** is Price at about `-44` and Product mix at about `+44`. Without `--thousands`
  they're -44,000.00 and +44,000.00, and the ticket asks for amounts rounded to whole thousands.
  NOTES.md lets these two be further out, but allows the wrong sign only for a small figure.
- **The program** shows Price `+100` and Product mix `-100`, in the walk and in the table, with no
  warning and exit code 0. The slide would say that prices helped, when they hurt.
- **How likely it is.** That input is contrived, but the same thing shows on random books. With 200
  lines that sold their planned units, half of them at item prices, the walk's Price was over a
  thousand out in 117 of 200 books. It showed 2,301.96 as `-3`, and -6,600.36 as `0`. Where both
  units and planned prices varied, it stayed within about a thousand.

It bears on NOTES.md's open question about rule 8, which names only lines that sold their planned
units. No line above did.

### For the owner to decide
Each was tried, and could mislead a reader. NOTES.md names all but the last.
- **Two renames of one product can split it.** With `A` to `B` and `A/x` to `C`, a budget of 1,000.00
  for `A/x` and the same sale of `B/x` show as a miss of 1,000.00 on `C`, and 1,000.00 unplanned.
- **A product that moves family leaves the family's budget behind.** With `A/x` to `B/x`, a budget for
  `A` is wholly missed, and a sale of `A/x` is unplanned.
- **An invisible character makes another product.** A sale of `A` with a zero-width space after it is
  unplanned, beside a missed line that looks the same.
- **Unlike units swamp the walk.** Plan 100 bikes at 1,000.00 and 1,000 socks at 5.00, and sell 1,000
  more socks. The gap of +5,000.00 shows as Volume +95,454.54 and Product mix -90,454.54.
- **A row that renames a product to itself is ignored.** With `A` to `B`, the row `A/x,A/x` doesn't
  keep `A/x` out of `B`, and `A,A` isn't refused as a second new name. Should either be?

### What was tried
- About 32,000 random books, with renames, two currencies, item prices, returns, zero lines and many
  exact halves. In cents, every line matched a separate model in exact fractions. In thousands, none
  panicked, rows, columns and causes added up, and the walk's ends and NOTES.md's limits held.
- Odd files: byte-order marks, bare CRs, UTF-16, repeated headings, stray quotes, short and long rows,
  a file cut short, and one pasted in twice. Odd numbers, dates and names, and the largest amount.
- A link, a pipe, a folder and a full disk, and the edges of the options.
- 200,000 lines, and 100,000 lines 17 levels deep, with prices and in thousands. The slowest took 9 s,
  and the largest about 700 MB.
