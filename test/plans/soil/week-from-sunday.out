Plan for 2026-07-06: rain 0.00 mm forecast, drying 5.00 mm forecast
Days before 2026-06-29 are settled, and changes to them no longer count.

Rain not measured yet: 2026-07-05

Soil water in mm, now and tomorrow morning if left unwatered
Zone       Capacity  Corrected    Now  Tomorrow  Tonight
Lawn          25.00             16.00     11.00  28 min
Bank          20.00             14.00      9.00  24 min
Courtyard     25.00             18.50     16.00  can wait

Tonight, between Mon 22:00 and Tue 06:00
Start  End    Zone  Minutes  Liters
22:00  22:08  Bank        8     320  then soaks 30 min
22:08  22:36  Lawn       28   1,680
22:38  22:46  Bank        8     320  then soaks 30 min
23:16  23:24  Bank        8     320

Liters for the week from 2026-07-05
Allowed  6,000
Used       120
Held         0
Tonight  2,640
Left     3,240
