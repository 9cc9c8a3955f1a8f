Plan for 2026-07-06: rain 0.00 mm forecast, drying 4.00 mm forecast
Days before 2026-06-22 are settled, and changes to them no longer count.

Soil water in mm, now and tomorrow morning if left unwatered
Zone              Capacity  Corrected    Now  Tomorrow  Tonight
East bank            20.00             13.50      9.50  19 min
West bank            18.00             12.20      8.20  16 min
Planters (young)      8.00              7.50      5.50  3 min
Front lawn           25.00             14.00     10.00  30 min
Courtyard            25.00             20.00     18.00  can wait

Tonight, between Mon 22:00 and Tue 06:00
Start  End    Zone        Minutes  Liters
22:00  22:08  East bank         8     320  then soaks 38 min
22:08  22:16  West bank         8     240  then soaks 41 min
22:16  22:46  Front lawn       30   1,800
22:46  22:54  East bank         8     320  then soaks 30 min
22:54  22:57  Planters          3      30
22:57  23:05  West bank         8     240
23:24  23:27  East bank         3     120

Liters for the week from 2026-07-06
Allowed  20,000
Used          0
Held          0
Tonight   3,070
Left     16,930
