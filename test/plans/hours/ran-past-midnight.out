Plan for 2026-07-06: rain 0.00 mm forecast, drying 4.00 mm forecast
Days before 2026-06-22 are settled, and changes to them no longer count.

Soil water in mm, now and tomorrow morning if left unwatered
Zone  Capacity  Corrected    Now  Tomorrow  Tonight
Lawn     25.00             14.00     11.00  23 of 28 min, out of allowance

Tonight, between Tue 02:00 and Tue 06:00
Start  End    Zone  Minutes  Liters
02:00  02:23  Lawn       23   1,380

Liters for the week from 2026-07-06
Allowed  1,500
Used       120
Held         0
Tonight  1,380
Left         0
