Plan for 2026-07-07: rain 0.00 mm forecast, drying 2.00 mm forecast
Days before 2026-06-23 are settled, and changes to them no longer count.

Soil water in mm, now and tomorrow morning if left unwatered
Zone              Capacity  Corrected   Now  Tomorrow  Tonight
East bank            20.00             9.50      7.50  24 min
Planters (young)      8.00             5.50      4.50  8 min

Tonight, between Tue 22:00 and Wed 06:00
Start  End    Zone       Minutes  Liters
22:00  22:08  East bank        8     320  then soaks 30 min
22:08  22:16  Planters         8      80
22:38  22:46  East bank        8     320  then soaks 30 min
23:16  23:24  East bank        8     320

Liters for the week from 2026-07-06
Allowed  20,000
Used          0
Held        700
Tonight   1,040
Left     18,260

Water is held for these until they're in runs.csv. Log 0 minutes for any that didn't run.
Night       Zone       Runs  Minutes
2026-07-06  Planters      1        2
2026-07-06  East bank     3       17
