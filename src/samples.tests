// Values that several modules' tests start from.
import time { Date }
import ./zones { Zone }

// A day in July 2026, whose Mondays are the 6th, 13th, 20th and 27th.
pub fn july(day: Int) -> Date { Date.of(2026, 7, day) else panic("that's not a day in July") }

// A flat, established lawn. A minute of watering takes 10 liters, and gives it 0.5 mm.
pub fn lawn(name: Str) -> Zone {
  Zone {
    name,
    capacity_mm: 20,
    mm_per_hour: 30,
    liters_per_minute: 10,
    drying_percent: 100,
    max_run_minutes: none,
    soak_minutes: none,
    young_until: none,
    off_until: none,
    checked_on: july(6),
    checked_mm: 10,
  }
}

pub const zones_header: Text = "name,capacity_mm,mm_per_hour,liters_per_minute,drying_percent,"
  + "max_run_minutes,soak_minutes,young_until,off_until,checked_on,checked_mm\n"

pub const weather_header = "date,source,rain_mm,drying_mm\n"
