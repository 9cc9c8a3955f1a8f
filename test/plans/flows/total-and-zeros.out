Plan for 2026-07-07: rain 0.00 mm forecast, drying 11.00 mm forecast
Days before 2026-06-23 are settled, and changes to them no longer count.

Rain not measured yet: 2026-07-06

Soil water in mm, now and tomorrow morning if left unwatered
Zone  Capacity  Corrected    Now  Tomorrow  Tonight
Lawn     20.00             14.00      3.00  31 of 68 min, out of allowance
Bank     20.00             20.00      9.00  0 of 22 min, out of allowance

Tonight, between Tue 22:00 and Wed 06:00
Start  End    Zone  Minutes  Liters
22:00  22:31  Lawn       31     310

Liters for the week from 2026-07-06
Allowed  1,000
Used       690
Held         0
Tonight    310
Left         0
