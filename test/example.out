Plan for 2026-07-08: rain 0.00 mm forecast, drying 5.00 mm forecast
Days before 2026-06-24 are settled, and changes to them no longer count.

Rain not measured yet: 2026-07-07

Soil water in mm, now and tomorrow morning if left unwatered
Zone                Capacity  Corrected    Now  Tomorrow  Tonight
Front lawn             25.00             25.00     20.00  can wait
East bank              20.00             10.87      5.37  24 min
New maples (young)     30.00             23.36     19.36  26 min
Courtyard              25.00             21.85     19.35  can wait
Parking verge          18.00             13.70      8.70  7 of 18 min, out of allowance

Tonight, between Wed 22:00 and Thu 06:00
Start  End    Zone           Minutes  Liters
22:00  22:08  East bank            8     320  then soaks 33 min
22:08  22:34  New maples          26     520
22:34  22:41  Parking verge        7     560
22:41  22:49  East bank            8     320  then soaks 30 min
23:19  23:27  East bank            8     320

Liters for the week from 2026-07-06
Allowed  4,000
Used     1,960
Held         0
Tonight  2,040
Left         0
