Plan for 2026-07-06: rain 0.00 mm forecast, drying 4.00 mm forecast
Days before 2026-06-22 are settled, and changes to them no longer count.

Soil water in mm, now and tomorrow morning if left unwatered
Zone              Capacity  Corrected    Now  Tomorrow  Tonight
East bank            20.00             13.50      9.50  17 min
Planters (young)      8.00              7.50      5.50  2 min

Tonight, between Mon 22:00 and Tue 06:00
Start  End    Zone       Minutes  Liters
22:00  22:08  East bank        8     320  then soaks 30 min
22:08  22:10  Planters         2      20
22:38  22:46  East bank        8     320  then soaks 30 min
23:16  23:17  East bank        1      40

Liters for the week from 2026-07-06
Allowed  20,000
Used          0
Held          0
Tonight     700
Left     19,300
