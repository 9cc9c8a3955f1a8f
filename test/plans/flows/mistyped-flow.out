Plan for 2026-07-06: rain 0.00 mm forecast, drying 4.00 mm forecast
Days before 2026-06-22 are settled, and changes to them no longer count.

Soil water in mm, now and tomorrow morning if left unwatered
Zone  Capacity  Corrected    Now  Tomorrow  Tonight
Lawn     20.00             12.00      8.00  5 of 24 min, out of allowance
Bank     20.00             13.50      9.50  0 of 21 min, out of allowance

Tonight, between Mon 22:00 and Tue 06:00
Start  End    Zone  Minutes  Liters
22:00  22:05  Lawn        5   1,000

Liters for the week from 2026-07-06
Allowed  1,000
Used         0
Held         0
Tonight  1,000
Left         0
