Plan for 2026-07-06: rain 0.00 mm forecast, drying 4.00 mm forecast
Days before 2026-06-22 are settled, and changes to them no longer count.

Soil water in mm, now and tomorrow morning if left unwatered
Zone        Capacity  Corrected    Now  Tomorrow  Tonight
Front lawn     25.00             14.00     10.00  4 min
Back lawn      25.00             15.20     11.20  waits for rain
Side lawn      25.00             13.00      9.00  4 min
Verge          18.00              6.00      2.00  off
Trough          2.00              1.80      0.80  can wait

Tonight, between Mon 22:00 and Tue 06:00
Start  End    Zone        Minutes  Liters
22:00  22:04  Side lawn         4      80
22:04  22:08  Front lawn        4     240

Liters for the week from 2026-07-06
Allowed  20,000
Used          0
Held          0
Tonight     320
Left     19,680
