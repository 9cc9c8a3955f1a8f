Plan for 2026-07-10: rain 0.00 mm forecast, drying 3.00 mm forecast
Days before 2026-06-26 are settled, and changes to them no longer count.

Soil water in mm, now and tomorrow morning if left unwatered
Zone            Capacity  Corrected    Now  Tomorrow  Tonight
Lawn               20.00             20.00     17.00  can wait
Bank               20.00             17.00     14.00  can wait
Maples (young)     30.00             30.00     27.60  can wait
Courtyard          25.00             21.50     20.00  can wait

No watering tonight.

Liters for the week from 2026-07-06
Allowed  5,000
Used         0
Held         0
Tonight      0
Left     5,000
