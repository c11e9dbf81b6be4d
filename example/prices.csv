quarter,product,price,currency
2026-Q1,Bikes/Road/Aero,1550.00,USD
2026-Q1,Bikes/Road/Climb,1420.00,USD
2026-Q1,Bikes/City/Commuter,550.00,EUR
2026-Q1,Bikes/City/Folding,560.00,EUR
2026-Q1,Scooters/Zip,280.00,USD
