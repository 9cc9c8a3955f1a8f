Plan for 2026-07-07: rain 0.00 mm forecast, drying 4.00 mm forecast
Days before 2026-06-23 are settled, and changes to them no longer count.

Rain not measured yet: 2026-07-06

Soil water in mm, now and tomorrow morning if left unwatered
Zone  Capacity  Corrected    Now  Tomorrow  Tonight
Lawn     20.00             20.00     16.00  can wait
Bank     20.00             17.00     13.00  can wait

No watering tonight.

Liters for the week from 2026-07-06
Allowed  1,000
Used       660
Held       560
Tonight      0
Left      -220

Water is held for these until they're in runs.csv. Log 0 minutes for any that didn't run.
Night       Zone  Runs  Minutes
2026-07-06  Lawn     1       24
2026-07-06  Bank     1        8
