Plan for 2026-07-07: rain 0.00 mm forecast, drying 11.00 mm forecast
Days before 2026-06-23 are settled, and changes to them no longer count.

Rain not measured yet: 2026-07-06

Soil water in mm, now and tomorrow morning if left unwatered
Zone  Capacity  Corrected    Now  Tomorrow  Tonight
Lawn     20.00             20.00      9.00  0 of 22 min, out of allowance
Bank     20.00             17.50      6.50  27 min

Tonight, between Tue 22:00 and Wed 06:00
Start  End    Zone  Minutes  Liters
22:00  22:04  Bank        4      40  then soaks 30 min
22:34  22:38  Bank        4      40  then soaks 30 min
23:08  23:12  Bank        4      40  then soaks 30 min
23:42  23:46  Bank        4      40  then soaks 30 min
00:16  00:20  Bank        4      40  then soaks 30 min
00:50  00:54  Bank        4      40  then soaks 30 min
01:24  01:27  Bank        3      30

Liters for the week from 2026-07-06
Allowed  1,000
Used       640
Held        80
Tonight    270
Left        10

Water is held for these until they're in runs.csv. Log 0 minutes for any that didn't run.
Night       Zone  Runs  Minutes
2026-07-06  Bank     1        8
