Plan for 2026-07-06: rain 0.00 mm forecast, drying 4.00 mm forecast
Days before 2026-06-22 are settled, and changes to them no longer count.

Soil water in mm, now and tomorrow morning if left unwatered
Zone            Capacity  Corrected    Now  Tomorrow  Tonight
Lawn               20.00             10.00      6.00  28 min
Bank               20.00             13.50      9.50  6 of 21 min, rest reserved
Maples (young)     30.00             25.00     21.80  20 min

Tonight, between Mon 22:00 and Tue 06:00
Start  End    Zone    Minutes  Liters
22:00  22:28  Lawn         28     560
22:28  22:34  Bank          6      60
22:34  22:54  Maples       20     200

Liters for the week from 2026-07-06
Allowed  1,100
Used         0
Held         0
Tonight    820
Left       280
Reserved for young plantings: 280 of what's left
