Plan for 2026-07-06: rain 0.00 mm forecast, drying 4.00 mm forecast
Days before 2026-06-22 are settled, and changes to them no longer count.

Soil water in mm, now and tomorrow morning if left unwatered
Zone  Capacity  Corrected    Now  Tomorrow  Tonight
Lawn     20.00             12.00      8.00  24 min
Bank     20.00             12.00      8.00  24 min

Tonight, between Mon 22:00 and Tue 06:00
Start  End    Zone  Minutes  Liters
22:00  22:08  Bank        8      80  then soaks 30 min
22:08  22:32  Lawn       24     480
22:38  22:46  Bank        8      80  then soaks 30 min
23:16  23:24  Bank        8      80

Liters for the week from 2026-07-06
Allowed  1,000
Used         0
Held         0
Tonight    720
Left       280
