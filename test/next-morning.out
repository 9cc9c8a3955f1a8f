Plan for 2026-07-09: rain 0.00 mm forecast, drying 5.00 mm forecast
Days before 2026-06-25 are settled, and changes to them no longer count.

Replayed 2026-07-07: rain was 6.00 mm forecast, now 0.50 mm measured

Soil water in mm, now and tomorrow morning if left unwatered
Zone                Capacity  Corrected    Now  Tomorrow  Tonight
Front lawn             25.00      -3.30  16.70     11.70  0 of 26 min, out of allowance
East bank              20.00      -5.37  14.40      8.90  0 of 18 min, out of allowance
New maples (young)     30.00      -5.50  24.26     20.26  0 of 24 min, out of allowance
Courtyard              25.00      -5.50  13.85     11.35  0 of 27 min, out of allowance
Parking verge          18.00      -5.50   3.20      0.00  7 of 36 min, out of allowance

Tonight, between Thu 22:00 and Fri 06:00
Start  End    Zone           Minutes  Liters
22:00  22:07  Parking verge        7     560

Liters for the week from 2026-07-06
Allowed  4,000
Used     3,440
Held         0
Tonight    560
Left         0
