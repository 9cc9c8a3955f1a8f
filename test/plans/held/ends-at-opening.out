Plan for 2026-07-07: rain 0.00 mm forecast, drying 4.00 mm forecast
Days before 2026-06-23 are settled, and changes to them no longer count.

Rain not measured yet: 2026-07-06

Soil water in mm, now and tomorrow morning if left unwatered
Zone  Capacity  Corrected    Now  Tomorrow  Tonight
Lawn     20.00              8.00      4.00  32 min
Bank     20.00             12.00      8.00  4 of 24 min, out of allowance

Tonight, between Tue 22:00 and Wed 06:00
Start  End    Zone  Minutes  Liters
22:00  22:32  Lawn       32     640
22:32  22:36  Bank        4      40

Liters for the week from 2026-07-06
Allowed  1,000
Used        80
Held       240
Tonight    680
Left         0

Water is held for these until they're in runs.csv. Log 0 minutes for any that didn't run.
Night       Zone  Runs  Minutes
2026-07-06  Bank     3       24
