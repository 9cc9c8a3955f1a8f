date,source,rain_mm,drying_mm
2026-07-06,measured,0,4.8
2026-07-07,forecast,6,3.5
2026-07-08,forecast,0,5
