Plan for 2026-07-07: rain 0.00 mm forecast, drying 4.00 mm forecast
Days before 2026-06-23 are settled, and changes to them no longer count.

Rain not measured yet: 2026-07-06

Soil water in mm, now and tomorrow morning if left unwatered
Zone  Capacity  Corrected    Now  Tomorrow  Tonight
Lawn     20.00              8.00      4.00  14 of 32 min, out of allowance
Bank     20.00             12.00      8.00  0 of 24 min, out of allowance

Tonight, between Tue 22:00 and Wed 06:00
Start  End    Zone  Minutes  Liters
22:00  22:14  Lawn       14     280

Liters for the week from 2026-07-06
Allowed  1,000
Used        80
Held       640
Tonight    280
Left         0

Water is held for these until they're in runs.csv. Log 0 minutes for any that didn't run.
Night       Zone  Runs  Minutes
2026-07-06  Lawn     1       24
2026-07-06  Bank     2       16
