Plan for 2026-07-07: rain 0.00 mm forecast, drying 4.00 mm forecast
Days before 2026-06-23 are settled, and changes to them no longer count.

Rain not measured yet: 2026-07-06

Soil water in mm, now and tomorrow morning if left unwatered
Zone  Capacity  Corrected    Now  Tomorrow  Tonight
Lawn     25.00             10.00      6.00  10 of 38 min, out of allowance

Tonight, between Tue 23:00 and Wed 06:00
Start  End    Zone  Minutes  Liters
23:00  23:10  Lawn       10     600

Liters for the week from 2026-07-06
Allowed  2,400
Used         0
Held     1,800
Tonight    600
Left         0

Water is held for these until they're in runs.csv. Log 0 minutes for any that didn't run.
Night       Zone  Runs  Minutes
2026-07-06  Lawn     1       30
