Plan for 2026-07-10: rain 0.00 mm forecast, drying 3.00 mm forecast
Days before 2026-06-26 are settled, and changes to them no longer count.

Soil water in mm, now and tomorrow morning if left unwatered
Zone            Capacity  Corrected    Now  Tomorrow  Lowest  Tonight
Lawn               20.00             20.00     17.00    8.00  6 min
Bank               20.00             17.00     14.00    5.00  12 min
Maples (young)     30.00             30.00     27.60   20.40  6 min
Courtyard          25.00             21.50     20.00   15.50  can wait

Tonight, between Fri 22:00 and Sat 06:00
Start  End    Zone    Minutes  Liters
22:00  22:08  Bank          8      80  then soaks 30 min
22:08  22:14  Maples        6      60
22:14  22:20  Lawn          6     120
22:38  22:42  Bank          4      40

Liters for the week from 2026-07-06
Allowed  5,000
Used         0
Held         0
Tonight    300
Left     4,700
