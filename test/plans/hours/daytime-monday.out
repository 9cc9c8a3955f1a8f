Plan for 2026-07-06: rain 0.00 mm forecast, drying 4.00 mm forecast
Days before 2026-06-22 are settled, and changes to them no longer count.

Soil water in mm, now and tomorrow morning if left unwatered
Zone  Capacity  Corrected    Now  Tomorrow  Tonight
Lawn     25.00             14.00     10.00  30 min

Tonight, between Tue 05:00 and Tue 23:00
Start  End    Zone  Minutes  Liters
05:00  05:30  Lawn       30   1,800

Liters for the week from 2026-07-06
Allowed  2,400
Used         0
Held         0
Tonight  1,800
Left       600
