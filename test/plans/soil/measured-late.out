Plan for 2026-07-07: rain 0.00 mm forecast, drying 5.00 mm forecast
Days before 2026-06-30 are settled, and changes to them no longer count.

Replayed 2026-07-05: rain was 6.00 mm forecast, now 1.50 mm measured
Replayed 2026-07-06: drying was 5.00 mm forecast, now 4.00 mm measured

Soil water in mm, now and tomorrow morning if left unwatered
Zone       Capacity  Corrected    Now  Tomorrow  Tonight
Lawn          25.00      -3.50  21.50     16.50  can wait
Bank          20.00      -0.10  19.90     14.90  can wait
Courtyard     25.00      -4.00  12.00      9.50  31 min

Tonight, between Tue 22:00 and Wed 06:00
Start  End    Zone       Minutes  Liters
22:00  22:31  Courtyard       31     930

Liters for the week from 2026-07-05
Allowed  6,000
Used     2,760
Held         0
Tonight    930
Left     2,310
