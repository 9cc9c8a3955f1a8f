Plan for 2026-07-08: rain 0.00 mm forecast, drying 4.00 mm forecast
Days before 2026-06-24 are settled, and changes to them no longer count.

Rain not measured yet: 2026-07-06, 2026-07-07

Soil water in mm, now and tomorrow morning if left unwatered
Zone  Capacity  Corrected   Now  Tomorrow  Tonight
Lawn     20.00             5.80      2.00  0 of 90 min, out of allowance
Bank     20.00             4.25      0.25  16 of 79 min, out of allowance

Tonight, between Wed 22:00 and Thu 06:00
Start  End    Zone  Minutes  Liters
22:00  22:08  Bank        8      40  then soaks 30 min
22:38  22:46  Bank        8      40

Liters for the week from 2026-07-06
Allowed  1,000
Used       918
Held         0
Tonight     80
Left         2
