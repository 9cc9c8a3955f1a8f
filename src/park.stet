// The settings that cover the whole park.
import json { Json }
import time { Date }
import ./calendar { Hours, Weekday, days_after }
import ./sheet { Problem }

pub const file = "park.json"

pub type Liters = Int where it >= 0

// A week at least, so that every night which counts against the allowance can still be corrected.
pub type ReplayDays = Int where 7 <= it <= 366

pub data Park {
  weekly_liters: Liters,
  hours: Hours,
  week_starts: Weekday = :monday,
  replay_days: ReplayDays = 14,
}

Park is Json

// Returns the first day that can still be corrected.
pub fn Park.first_recent_day(self, today: Date) -> Date { days_after(today, -@replay_days) }

pub fn parse(text: Str) -> Park {
  json.decode_strict<Park>(text) catch e { fail Problem { file, message: "{e}" } }
}

test "the week and the replay have defaults" {
  park = parse(`{"weekly_liters": 900, "hours": {"from": "22:00", "until": "06:00"}}`)
  expect (park.weekly_liters, park.week_starts, park.replay_days) == (900, :monday, 14)
}

test "a wrong or misspelled setting is refused" {
  good = `{"weekly_liters": 900, "hours": {"from": "22:00", "until": "06:00"}, "replay_days": 7}`
  (from, to) =
    each(("900", "-1"), ("06:00", "22:00"), ("06:00", "06:00:30"), ("7", "6"), ("_days", ""))
  expect parse(good) succeeds
  expect parse(good.replace(from, to)) fails Problem { .. }
}
