quarter,product,units,revenue,currency
2026-Q1,Bikes/Road,100,150000.00,USD
2026-Q1,Bikes/City,200,110000.00,EUR
2026-Q1,Bikes,50,20000.00,USD
2026-Q1,Scooters,150,45000.00,USD
