Plan for 2026-07-07: rain 0.00 mm forecast, drying 5.00 mm forecast
Days before 2026-06-30 are settled, and changes to them no longer count.

Soil water in mm, now and tomorrow morning if left unwatered
Zone       Capacity  Corrected    Now  Tomorrow  Tonight
Lawn          25.00             21.50     16.50  can wait
Bank          20.00             19.90     14.90  can wait
Courtyard     25.00             10.00      7.50  35 min

Tonight, between Tue 22:00 and Wed 06:00
Start  End    Zone       Minutes  Liters
22:00  22:35  Courtyard       35   1,050

Liters for the week from 2026-07-05
Allowed  6,000
Used     2,640
Held         0
Tonight  1,050
Left     2,310
