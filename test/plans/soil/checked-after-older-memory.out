Plan for 2026-07-14: rain 0.00 mm forecast, drying 1.00 mm forecast
Days before 2026-07-07 are settled, and changes to them no longer count.

Rain not measured yet: 2026-07-07, 2026-07-08, 2026-07-09, 2026-07-10, 2026-07-11, 2026-07-12, 2026-07-13

Soil water in mm, now and tomorrow morning if left unwatered
Zone  Capacity  Corrected    Now  Tomorrow  Tonight
A        20.00              0.00      0.00  0 of 40 min, out of allowance
B        20.00              0.00      0.00  30 of 40 min, out of allowance
Bank     20.00             15.00     14.00  can wait

Tonight, between Tue 22:00 and Wed 06:00
Start  End    Zone  Minutes  Liters
22:00  22:30  B          30     300

Liters for the week from 2026-07-13
Allowed  540
Used     100
Held     140
Tonight  300
Left       0

Water is held for these until they're in runs.csv. Log 0 minutes for any that didn't run.
Night       Zone  Runs  Minutes
2026-07-13  Bank     2       14
