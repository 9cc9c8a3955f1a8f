Plan for 2026-07-07: rain 0.00 mm forecast, drying 11.00 mm forecast
Days before 2026-06-23 are settled, and changes to them no longer count.

Rain not measured yet: 2026-07-06

Soil water in mm, now and tomorrow morning if left unwatered
Zone  Capacity  Corrected   Now  Tomorrow  Tonight
Lawn     20.00             8.00      0.00  32 of 80 min, out of allowance
Bank     20.00             9.50      0.00  0 of 40 min, out of allowance

Tonight, between Tue 22:00 and Wed 06:00
Start  End    Zone  Minutes  Liters
22:00  22:32  Lawn       32     320

Liters for the week from 2026-07-06
Allowed  1,000
Used         0
Held       672
Tonight    320
Left         8

Water is held for these until they're in runs.csv. Log 0 minutes for any that didn't run.
Night       Zone  Runs  Minutes
2026-07-06  Lawn     1       24
2026-07-06  Bank     2       16
