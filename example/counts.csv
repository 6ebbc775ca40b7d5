time,cars
2026-01-02 23:00,0
2026-01-03 23:00,0
2026-01-04 11:00,0
2026-01-05 11:00,13
2026-01-06 11:00,12
2026-01-06 23:00,1
2026-01-07 11:00,9
2026-01-08 23:00,0
