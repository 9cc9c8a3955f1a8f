Plan for 2026-07-06: rain 0.00 mm forecast, drying 4.00 mm forecast
Days before 2026-06-22 are settled, and changes to them no longer count.

Soil water in mm, now and tomorrow morning if left unwatered
Zone  Capacity  Corrected   Now  Tomorrow  Tonight
A        25.00             0.00      0.00  50 min
B        25.00             0.00      0.00  0 of 50 min, out of allowance

Tonight, between Mon 22:00 and Tue 06:00
Start  End    Zone  Minutes  Liters
22:00  22:50  A          50   3,000

Liters for the week from 2026-07-06
Allowed  3,000
Used         0
Held         0
Tonight  3,000
Left         0
