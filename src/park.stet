// The settings that cover the whole park.
import json { Json }
import time { Date }
import ./calendar { Hours, Weekday, days_after }
import ./sheet { Problem }

pub const file = "park.json"

pub type Liters = Int where it >= 0

// A week at least, so that every night which counts against the allowance can still be corrected.
pub type ReplayDays = Int where 7 <= it <= 366

// The fewest minutes that a valve is scheduled to be open for.
pub type MinRun = Int where 1 <= it <= 60

pub type ClosedNight = weekly(Weekday) | once(Date)

pub ClosedNight is Shown {
  fn text(self) -> Text {
    match self {
      :weekly(weekday) => weekday.name
      :once(date) => "{date}"
    }
  }
}

pub ClosedNight is FromText {
  misfit = "must be a weekday such as saturday, or a date such as 2026-07-13"

  fn read(text: Str) -> ClosedNight? {
    if Weekday.from_name(text) is some(weekday) { return :weekly(weekday) }
    :once(try Date.parse(text))
  }
}

pub data Park {
  weekly_liters: Liters,
  hours: Hours,
  week_starts: Weekday = :monday,
  replay_days: ReplayDays = 14,
  closed_nights: List<ClosedNight> = [],
  plan_ahead: Bool = false,
  min_run_minutes: MinRun = 1,
}

Park is Json

// Returns the first day that can still be corrected.
pub fn Park.first_recent_day(self, today: Date) -> Date { days_after(today, -@replay_days) }

// A night goes by its plan's date, even if its hours are after midnight.
pub fn Park.is_closed(self, night: Date) -> Bool {
  claim result == @lists(night)

  @closed_nights.any(closed => match closed {
    :weekly(weekday) => night.weekday() == Int(weekday) + 1
    :once(date) => night == date
  })
}

pub spec fn Park.lists(self, night: Date) -> Bool {
  any closed in @closed_nights {
    closed == :once(night) or (closed is :weekly(weekday) and Int(weekday) == night.weekday() - 1)
  }
}

pub fn parse(text: Str) -> Park {
  json.decode_strict<Park>(text) catch e { fail Problem { file, message: "{e}" } }
}

test "the week and the replay have defaults" {
  park = parse(`{"weekly_liters": 900, "hours": {"from": "22:00", "until": "06:00"}}`)
  expect (park.weekly_liters, park.week_starts, park.replay_days) == (900, :monday, 14)
}

test "a wrong or misspelled setting is refused" {
  good = `{"weekly_liters": 900, "hours": {"from": "22:00", "until": "06:00"}, "replay_days": 7}`
  (from, to) =
    each(("900", "-1"), ("06:00", "22:00"), ("06:00", "06:00:30"), ("7", "6"), ("_days", ""))
  expect parse(good) succeeds
  expect parse(good.replace(from, to)) fails Problem { .. }
}

test "nights are closed by weekday or by date" {
  settings = `{"weekly_liters": 9, "hours": {"from": "22:00", "until": "06:00"}, "closed_nights": `
    + `["sunday", "2026-07-08", "monday", "1999-01-01", "sunday", "2026-07-12"]}`
  park = parse(settings)
  first = Date.of(2026, 7, 6) else panic("that's not a date")
  closed = first.through(days_after(first, 13)).filter(night => park.is_closed(night))
  expect closed.map(night => night.day) == [6, 8, 12, 13, 19]
}

test "anything else in closed_nights is refused" {
  start = `{"weekly_liters": 9, "hours": {"from": "22:00", "until": "06:00"}, "closed_nights": `
  wrong = each(
    `["2026-02-30"]`,
    `["2026-7-8"]`,
    `["2026-07-08 22:00"]`,
    `["Sunday"]`,
    `["sun"]`,
    `[""]`,
    `[6]`,
    `[null]`,
    `[["sunday"]]`,
    `"sunday"`,
    `true`,
    `null`,
  )
  expect parse(start + "[]}") succeeds
  expect parse(start + wrong + "}") fails Problem { file: "park.json", .. }
}

test "plan_ahead is true or false, and false if it's left out" {
  start = `{"weekly_liters": 9, "hours": {"from": "22:00", "until": "06:00"}`
  expect not parse(start + "}").plan_ahead and parse(start + `, "plan_ahead": true}`).plan_ahead
  wrong = each(`"true"`, `1`, `null`, `[]`)
  expect parse(start + `, "plan_ahead": ` + wrong + "}") fails Problem { file: "park.json", .. }
}

test "min_run_minutes is a whole number from 1 to 60, and 1 if it's left out" {
  start = `{"weekly_liters": 9, "hours": {"from": "22:00", "until": "06:00"}`
  named = start + `, "min_run_minutes": `
  expect parse(start + "}").min_run_minutes == 1
  for minutes in 1..=60 { expect parse("{named}{minutes}}").min_run_minutes == minutes }
  wrong = each(`0`, `61`, `-3`, `2.5`, `"3"`, `true`, `null`, `[3]`, `99999999999999999999`)
  expect parse(named + wrong + "}") fails Problem { file: "park.json", .. }
}
