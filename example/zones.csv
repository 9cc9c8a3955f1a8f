name,capacity_mm,mm_per_hour,liters_per_minute,drying_percent,max_run_minutes,soak_minutes,young_until,off_until,checked_on,checked_mm
Front lawn,25,30,60,100,,,,,2026-07-06,14
East bank,20,36,40,110,8,30,,,2026-07-06,14
New maples,30,24,20,80,,,2026-10-01,,2026-07-06,22
Courtyard,25,30,30,50,,,,,2026-07-06,20
Parking verge,18,30,80,100,,,,,2026-07-06,16
