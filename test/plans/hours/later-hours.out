Plan for 2026-07-07: rain 0.00 mm forecast, drying 4.00 mm forecast
Days before 2026-06-23 are settled, and changes to them no longer count.

Rain not measured yet: 2026-07-06

Soil water in mm, now and tomorrow morning if left unwatered
Zone  Capacity  Corrected    Now  Tomorrow  Tonight
Lawn     20.00             20.00     16.00  can wait
Bank     20.00             20.00     16.00  can wait

No watering tonight.

Liters for the week from 2026-07-06
Allowed  1,000
Used       760
Held         0
Tonight      0
Left       240
