Plan for 2026-07-06: rain 0.00 mm forecast, drying 4.00 mm forecast
Days before 2026-06-22 are settled, and changes to them no longer count.

Soil water in mm, now and tomorrow morning if left unwatered
Zone        Capacity  Corrected    Now  Tomorrow  Tonight
Front lawn     25.00             14.00     10.00  30 min
East bank      20.00             13.50      9.50  12 of 19 min, out of allowance

Tonight, between Mon 22:00 and Tue 06:00
Start  End    Zone        Minutes  Liters
22:00  22:08  East bank         8     320  then soaks 30 min
22:08  22:38  Front lawn       30   1,800
22:38  22:42  East bank         4     160

Liters for the week from 2026-07-06
Allowed  2,300
Used         0
Held         0
Tonight  2,280
Left        20
