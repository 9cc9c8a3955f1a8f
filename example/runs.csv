start,zone,minutes
2026-07-06 22:00,Front lawn,31
2026-07-06 22:31,New maples,5
