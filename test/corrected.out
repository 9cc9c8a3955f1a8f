Plan for 2026-07-08: rain 0.00 mm forecast, drying 5.00 mm forecast
Days before 2026-06-24 are settled, and changes to them no longer count.

Replayed 2026-07-07: rain was 6.00 mm forecast, now 0.50 mm measured

Soil water in mm, now and tomorrow morning if left unwatered
Zone                Capacity  Corrected    Now  Tomorrow  Tonight
Front lawn             25.00      -3.30  21.70     16.70  can wait
East bank              20.00      -5.50   5.37      0.00  33 min
New maples (young)     30.00      -5.50  17.86     13.86  0 of 40 min, out of allowance
Courtyard              25.00      -5.50  16.35     13.85  can wait
Parking verge          18.00      -5.50   8.20      3.20  9 of 29 min, out of allowance

Tonight, between Wed 22:00 and Thu 06:00
Start  End    Zone           Minutes  Liters
22:00  22:08  East bank            8     320  then soaks 30 min
22:08  22:17  Parking verge        9     720
22:38  22:46  East bank            8     320  then soaks 30 min
23:16  23:24  East bank            8     320  then soaks 30 min
23:54  00:02  East bank            8     320  then soaks 30 min
00:32  00:33  East bank            1      40

Liters for the week from 2026-07-06
Allowed  4,000
Used     1,960
Held         0
Tonight  2,040
Left         0
