Plan for 2026-07-07: rain 0.00 mm forecast, drying 4.00 mm forecast
Days before 2026-06-23 are settled, and changes to them no longer count.

Rain not measured yet: 2026-07-06

Soil water in mm, now and tomorrow morning if left unwatered
Zone   Capacity  Corrected    Now  Tomorrow  Tonight
Bank      25.00             25.00     21.00  can wait
Front     25.00             25.00     21.00  can wait
Side      25.00             25.00     21.00  can wait
Back      25.00             25.00     21.00  can wait
Verge     25.00             25.00     21.00  can wait

No watering tonight.

Liters for the week from 2026-07-06
Allowed  100,000
Used      12,260
Held           0
Tonight        0
Left      87,740
