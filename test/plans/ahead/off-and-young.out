Plan for 2026-07-07: rain 0.00 mm forecast, drying 5.00 mm forecast
Days before 2026-06-23 are settled, and changes to them no longer count.

Soil water in mm, now and tomorrow morning if left unwatered
Zone            Capacity  Corrected    Now  Tomorrow  Tonight
Lawn               20.00              8.00      3.00  22 of 34 min, rest reserved
Bank               20.00             20.00     15.00  can wait
Maples (young)     30.00             30.00     26.00  can wait
Hedge (young)      25.00             10.00      5.00  off
Sod (young)        25.00             10.00      5.00  off

Tonight, between Wed 02:00 and Wed 06:00
Start  End    Zone  Minutes  Liters
02:00  02:22  Lawn       22     440

Liters for the week from 2026-07-06
Allowed  900
Used       0
Held       0
Tonight  440
Left     460
Reserved for young plantings: 445 of what's left
