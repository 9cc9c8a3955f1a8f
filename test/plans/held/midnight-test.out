Plan for 2026-07-07: rain 0.00 mm forecast, drying 4.00 mm forecast
Days before 2026-06-23 are settled, and changes to them no longer count.

Rain not measured yet: 2026-07-06

Soil water in mm, now and tomorrow morning if left unwatered
Zone  Capacity  Corrected   Now  Tomorrow  Tonight
Lawn     20.00             9.00      5.00  0 of 30 min, out of allowance
Bank     20.00             8.00      4.00  24 of 32 min, out of allowance

Tonight, between Wed 02:00 and Wed 06:00
Start  End    Zone  Minutes  Liters
02:00  02:08  Bank        8      80  then soaks 30 min
02:38  02:46  Bank        8      80  then soaks 30 min
03:16  03:24  Bank        8      80

Liters for the week from 2026-07-06
Allowed  1,000
Used        40
Held       720
Tonight    240
Left         0

Water is held for these until they're in runs.csv. Log 0 minutes for any that didn't run.
Night       Zone  Runs  Minutes
2026-07-06  Lawn     1       24
2026-07-06  Bank     3       24
