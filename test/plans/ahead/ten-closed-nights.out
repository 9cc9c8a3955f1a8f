Plan for 2026-07-12: rain 0.00 mm forecast, drying 1.00 mm forecast
Days before 2026-06-28 are settled, and changes to them no longer count.

Soil water in mm, now and tomorrow morning if left unwatered
Zone            Capacity  Corrected    Now  Tomorrow  Lowest  Tonight
Lawn               20.00             17.00     16.00   10.00  can wait
Bank               20.00             16.50     15.50    9.50  9 min
Maples (young)     30.00             30.00     29.20   24.40  can wait

Tonight, between Sun 22:00 and Mon 06:00
Start  End    Zone  Minutes  Liters
22:00  22:08  Bank        8      80  then soaks 30 min
22:38  22:39  Bank        1      10

Liters for the week from 2026-07-06
Allowed  5,000
Used         0
Held         0
Tonight     90
Left     4,910
