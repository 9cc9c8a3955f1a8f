Plan for 2026-07-12: rain 0.00 mm forecast, drying 4.00 mm forecast
Days before 2026-06-28 are settled, and changes to them no longer count.

Soil water in mm, now and tomorrow morning if left unwatered
Zone            Capacity  Corrected    Now  Tomorrow  Tonight
Lawn               20.00             13.00      9.00  waits for rain
Bank               20.00              7.00      3.00  10 min
Maples (young)     30.00             24.00     20.80  23 min

Tonight, between Sun 22:00 and Mon 06:00
Start  End    Zone    Minutes  Liters
22:00  22:08  Bank          8      80  then soaks 30 min
22:08  22:31  Maples       23     230
22:38  22:40  Bank          2      20

Liters for the week from 2026-07-06
Allowed  5,000
Used         0
Held         0
Tonight    330
Left     4,670
