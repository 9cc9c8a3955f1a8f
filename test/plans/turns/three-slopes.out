Plan for 2026-07-06: rain 0.00 mm forecast, drying 4.00 mm forecast
Days before 2026-06-22 are settled, and changes to them no longer count.

Soil water in mm, now and tomorrow morning if left unwatered
Zone  Capacity  Corrected    Now  Tomorrow  Tonight
A        20.00             13.00      9.00  26 of 33 min, out of time
B        20.00              5.00      1.00  40 of 57 min, out of time
C        20.00              8.00      4.00  28 of 32 min, out of time

Tonight, between Tue 04:00 and Tue 06:00
Start  End    Zone  Minutes  Liters
04:00  04:08  B           8     320  then soaks 20 min
04:08  04:18  C          10     400  then soaks 46 min
04:18  04:26  A           8     320  then soaks 20 min
04:28  04:36  B           8     320  then soaks 20 min
04:46  04:54  A           8     320  then soaks 20 min
04:56  05:04  B           8     320  then soaks 20 min
05:04  05:14  C          10     400  then soaks 30 min
05:14  05:22  A           8     320  then soaks 20 min
05:24  05:32  B           8     320  then soaks 20 min
05:42  05:44  A           2      80
05:44  05:52  C           8     320
05:52  06:00  B           8     320

Liters for the week from 2026-07-06
Allowed  50,000
Used          0
Held          0
Tonight   3,760
Left     46,240
