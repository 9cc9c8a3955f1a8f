// Values that several modules' tests start from.
import json { Json }
import time { Date, TimeOfDay }
import zone
import ./calendar { Hours, TimeZone, Weekday }
import ./inputs { When }
import ./runs { Run }
import ./zones { Zone }

// A day in July 2026, whose Mondays are the 6th, 13th, 20th and 27th.
pub fn july(day: Int) -> Date { Date.of(2026, 7, day) else panic("that's not a day in July") }

// A flat, established lawn. A minute of watering takes 10 liters, and gives it 0.5 mm.
pub fn lawn(name: Str) -> Zone {
  Zone {
    name,
    capacity_mm: 20,
    mm_per_hour: 30,
    liters_per_minute: 10,
    drying_percent: 100,
    max_run_minutes: none,
    soak_minutes: none,
    young_until: none,
    off_until: none,
    checked_on: july(6),
    checked_mm: 10,
  }
}

// A lawn that takes 5 minutes at a time, and then soaks for 20.
pub fn slope(name: Str) -> Zone { Zone { ..lawn(name), max_run_minutes: 5, soak_minutes: 20 } }

// What a test puts in park.json. A setting that's none is left out of the file.
pub data Settings {
  weekly_liters: Int,
  hours: WrittenHours = between("22:00", "06:00"),
  week_starts: Weekday? = none,
  replay_days: Int? = none,
  closed_nights: List<Text>? = none,
  plan_ahead: Bool? = none,
  min_run_minutes: Int? = none,
}

pub data WrittenHours { from: Text, until: Text }
Settings is Json

pub fn between(from: Str, until: Str) -> WrittenHours { WrittenHours { from, until } }

pub fn Settings.file_text(self) -> Text { json.encode(self) }

pub const zones_header: Text = "name,capacity_mm,mm_per_hour,liters_per_minute,drying_percent,"
  + "max_run_minutes,soak_minutes,young_until,off_until,checked_on,checked_mm\n"

pub const weather_header = "date,source,rain_mm,drying_mm\n"

pub fn hours(from: Str, until: Str) -> Hours {
  Hours {
    from: TimeOfDay.parse(from) else panic("that's not a time"),
    until: TimeOfDay.parse(until) else panic("that's not a time"),
  }
}

// In 2026, its clocks skip 02:00 to 03:00 on 8 March, and repeat 01:00 to 02:00 on 1 November.
pub fn new_york() -> TimeZone {
  zone.parse_posix("EST5EDT,M3.2.0,M11.1.0") else panic("that's not a time zone")
}

// It's a dry run, so a test can plan a night again without being refused.
pub fn at_eight(today: Date, time_zone: TimeZone = new_york()) -> When {
  When { today, now: time_zone.start_of_day(today) + 8h, time_zone, is_dry_run: true }
}

pub const runs_header = "start,zone,minutes\n"

// Reads these rows for the zones A and B, at the start of 31 July in New York.
pub fn logged(rows: [Str]) -> List<Run> {
  context = runs.Context {
    hours: hours("22:00", "06:00"),
    time_zone: new_york(),
    open_from: july(1),
    first_night: july(1),
    tonight: july(31),
    now: new_york().start_of_day(july(31)),
  }

  runs.parse(runs_header + rows.join("\n"), [lawn("A"), lawn("B")], context).recent
}
