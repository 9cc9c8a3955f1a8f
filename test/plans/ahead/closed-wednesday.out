Plan for 2026-07-08: rain 0.00 mm forecast, drying 5.00 mm forecast
Days before 2026-06-24 are settled, and changes to them no longer count.

Rain not measured yet: 2026-07-06, 2026-07-07

Soil water in mm, now and tomorrow morning if left unwatered
Zone            Capacity  Corrected    Now  Tomorrow  Tonight
Lawn               20.00             13.00      8.00  closed
Bank               20.00              4.50      1.00  closed
Maples (young)     30.00             17.80     13.80  closed

No watering tonight: the night is closed.

Liters for the week from 2026-07-06
Allowed  1,100
Used       500
Held       260
Tonight      0
Left       340
Reserved for young plantings: 340 of what's left

Water is held for these until they're in runs.csv. Log 0 minutes for any that didn't run.
Night       Zone    Runs  Minutes
2026-07-06  Bank       1        6
2026-07-06  Maples     1       20
