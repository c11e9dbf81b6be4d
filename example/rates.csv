period,currency,plan,actual
2026-Q1,EUR,1.10,1.08
2026-03,EUR,,1.04
