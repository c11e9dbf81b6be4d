date,product,units,revenue,currency
2026-01-12,Bikes/Racing/Aero,40,58000.00,USD
2026-02-20,Bikes/Road/Climb,36,51120.00,USD
2026-03-02,Bikes/Road/Aero,-1,-1450.00,USD
2026-01-19,Bikes/City/Commuter,90,49500.00,EUR
2026-03-09,Bikes/City/Folding,105,58800.00,EUR
2026-02-03,Bikes/Kids/Sprout,55,21450.00,USD
2026-03-16,Scooters/Zip,190,55100.00,USD
2026-03-23,Helmets,60,3600.00,USD
