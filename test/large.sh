#!/bin/sh
# Runs the built program on a million sales of 50,000 items, 4,000 budget lines and 25,000 renames,
# and then again with 200,000 prices, in cents and in thousands.
set -eu

awk 'BEGIN {
  print "quarter,product,units,revenue,currency" > "budget.csv"
  print "period,currency,plan,actual" > "rates.csv"
  for (quarter = 1; quarter <= 4; quarter++) {
    print "2026-Q" quarter ",EUR,1.5,2" > "rates.csv"
    for (family = 0; family < 1000; family++)
      print "2026-Q" quarter ",G" family % 10 "/F" family ",200,3000,USD" > "budget.csv"
  }

  # The families from 1000 on have no budget, and the odd items are sold under an old name.
  print "old,new" > "renames.csv"
  for (item = 0; item < 50000; item++) {
    family = item % 1250
    name[item] = "G" family % 10 "/F" family "/I" item
    if (item % 2) {
      print "SKU" item "," name[item] > "renames.csv"
      name[item] = "SKU" item
    }
  }

  print "quarter,product,price,currency" > "prices.csv"
  for (quarter = 1; quarter <= 4; quarter++)
    for (item = 0; item < 50000; item++)
      print "2026-Q" quarter "," name[item] "," (item ? "6,EUR" : "1,USD") > "prices.csv"

  print "date,product,units,revenue,currency" > "sales.csv"
  for (sale = 0; sale < 1000000; sale++)
    printf "2026-%02d-15,%s,1,5.01,EUR\n", int(sale / 50000) % 12 + 1, name[sale % 50000] > "sales.csv"
}'

start=$(date +%s)
"$PROGRAM" budget.csv sales.csv --renames renames.csv --rates rates.csv > out
echo "a million sales took $(( $(date +%s) - start )) s"

# 800,000 units were planned at 15.00, and as many were sold at 7.515 by the plan's rate and 10.02
# by the actual one. The other 200,000 are unplanned.
grep '^Total ' out | tr -s ' ' > total
echo 'Total 12,000,000.00 -5,988,000.00 0.00 0.00 2,004,000.00 2,004,000.00 10,020,000.00 -1,980,000.00' |
  diff - total

start=$(date +%s)
"$PROGRAM" budget.csv sales.csv --prices prices.csv --renames renames.csv --rates rates.csv > out
echo "with prices, they took $(( $(date +%s) - start )) s"

# The planned items were worth 9.00 by the plan's rate, apart from 20 sales of the first, which has
# no price in euros and so stays at 15.00.
grep -e '^Sales with ' -e '^Total ' out | tr -s ' ' > total
diff - total <<'END'
Sales with no item price: 20. The first is on line 2: G0/F0/I0 in EUR.
Total 12,000,000.00 -1,188,120.00 0.00 -4,799,880.00 2,004,000.00 2,004,000.00 10,020,000.00 -1,980,000.00
END

start=$(date +%s)
"$PROGRAM" budget.csv sales.csv --prices prices.csv --renames renames.csv --rates rates.csv \
  --thousands > out
echo "in thousands, they took $(( $(date +%s) - start )) s"

# Each of the 40,000 unplanned rows is far under a thousand, and their total still shows.
grep '^Total ' out | tr -s ' ' > total
echo 'Total 12,000 -1,188 0 -4,800 2,004 2,004 10,020 -1,980' | diff - total
