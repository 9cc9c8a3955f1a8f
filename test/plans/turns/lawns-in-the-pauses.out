Plan for 2026-07-06: rain 0.00 mm forecast, drying 4.00 mm forecast
Days before 2026-06-22 are settled, and changes to them no longer count.

Soil water in mm, now and tomorrow morning if left unwatered
Zone   Capacity  Corrected    Now  Tomorrow  Tonight
Bank      25.00              7.00      3.00  110 min
Front     25.00             11.50      7.50  35 min
Side      25.00             12.00      8.00  34 min
Back      25.00             13.00      9.00  32 min
Verge     25.00             14.00     10.00  30 min

Tonight, between Mon 22:00 and Tue 06:00
Start  End    Zone   Minutes  Liters
22:00  22:10  Bank        10     400  then soaks 37 min
22:10  22:45  Front       35   2,100
22:47  22:57  Bank        10     400  then soaks 37 min
22:57  23:31  Side        34   2,040
23:34  23:44  Bank        10     400  then soaks 37 min
23:44  00:16  Back        32   1,920
00:21  00:31  Bank        10     400  then soaks 37 min
00:31  01:01  Verge       30   1,800
01:08  01:18  Bank        10     400  then soaks 37 min
01:55  02:05  Bank        10     400  then soaks 37 min
02:42  02:52  Bank        10     400  then soaks 37 min
03:29  03:39  Bank        10     400  then soaks 37 min
04:16  04:26  Bank        10     400  then soaks 37 min
05:03  05:13  Bank        10     400  then soaks 37 min
05:50  06:00  Bank        10     400

Liters for the week from 2026-07-06
Allowed  100,000
Used           0
Held           0
Tonight   12,260
Left      87,740
