// Which night a run counts under when the permitted hours change.
import time { Date }
import ../calendar { days_after }
import ../inputs { Files }
import ../memory { Memory }
import ../morning { plan }
import ../runs
import ../samples { at_eight, july, new_york, runs_header, weather_header, zones_header }
import ./scenes { Lag, Watering, morning_of, one_lawn, reloaded, with_hours }

test "new permitted hours don't credit a settled run again" {
  var files = one_lawn("2026-07-07 05:30,A,24")
  var before = plan(files, morning_of(14)).memory
  files.park = with_hours("22:00", "05:00").file_text()
  for _ in 0..2 {
    again = plan(files, morning_of(14), before)
    expect again.standings[0].mm == 6
    before = again.memory
  }
}

test "a later closing doesn't turn the next morning's valve test into the night's report" {
  monday = plan(one_lawn(), morning_of(6))
  moved = one_lawn("2026-07-07 07:00,A,2", settings: with_hours("22:00", "08:00"))
  week = plan(moved, morning_of(7), monday.memory).allowance
  expect (week.used, week.held) == (20, 240)
}

test "an earlier closing doesn't move a scheduled run to the next night, or the next week" {
  sunday = plan(one_lawn(settings: with_hours("04:00", "06:00")), morning_of(12))
  moved = one_lawn("2026-07-13 04:00,A,40", settings: with_hours("22:00", "04:00"))
  monday = plan(moved, morning_of(13), sunday.memory)
  expect (monday.standings[0].mm, monday.allowance.used) == (20, 0)
}

test "after a night with no plan, a run goes by the hours of the next one" {
  monday = plan(one_lawn(), morning_of(13))
  moved = one_lawn("2026-07-13 07:00,A,2", settings: with_hours("22:00", "08:00"))
  expect plan(moved, morning_of(14), monday.memory).allowance.used == 20
}

test "hours are remembered back to the last settled night" {
  var before = plan(one_lawn(), morning_of(6)).memory
  for day in [7, 15] { before = plan(one_lawn(), morning_of(day), before).memory }
  expect (before.open_from, before.planned_hours.keys()) == (july(8), [july(7), july(15)])
}

// `next_day_from` is the first hour of the next day that isn't part of the night.
table Permit | from: Str | until: Str | next_day_from: Int {
  evening    | "18:00"   | "23:00"    | 0
  short      | "22:00"   | "03:00"    | 3
  usual      | "22:00"   | "06:00"    | 6
  dawn       | "04:00"   | "08:00"    | 8
}

// One day of a park whose hours keep changing. The crew follows the schedule, and tests the valve
// the next day, `test_wait` hours after the night is over.
data Spell { permit: Permit, report_lag: Lag, test_wait: Lag, test_lag: Lag }

test "however the hours change, each run counts under the night that it would have on time" (
  spells: [Spell; 12],
) {
  var watered = List<Watering>(), tested = List<Watering>(), before: Memory? = none
  for day, spell in spells {
    logged = (watered + tested).filter(run => run.logged_on <= day)
    rows = logged.map(run => "{run.start},A,{run.minutes}\n").join("")
    var files = one_lawn(rows, settings: with_hours(spell.permit.from, spell.permit.until))
    files.zones = zones_header + "A,100,60,1,100,1,70,,,2026-07-06,30"
    made = plan(files, morning_of(6 + day), before)

    // Day 0 is a Monday, and this soil never fills or empties.
    expect made.allowance.used == logged.count(run => run.day / 7 == day / 7)
    expect made.allowance.held
      == watered.count(run => run.day / 7 == day / 7 and run.logged_on > day)
    expect made.standings[0].mm.units
      == 100 * (30 - 2 * day + logged.filter(run => run.day < day).sum(run => run.minutes))

    for cycle in made.schedule.cycles {
      start = made.night.opens + 1m * cycle.start
      watered.push(one_minute(start, day, logged_on: day + 1 + spell.report_lag))
    }

    start =
      new_york().start_of_day(july(7 + day)) + 1h * (spell.permit.next_day_from + spell.test_wait)
    tested.push(one_minute(start, day + 1, logged_on: day + 2 + spell.test_lag))
    before = reloaded(made)
  }
}

fn one_minute(start: Moment, day: Int, logged_on: Int) -> Watering {
  Watering { day, logged_on, start, zone: "A", minutes: 1, liters: 1 }
}

type HalfHour = Int where 0 <= it < 48
type HalfHours = Int where 1 <= it < 48

fn half_hour(count: Int) -> Text {
  "{(count % 48 / 2).zero_pad(2)}:{if count % 2 == 0 { "00" } else { "30" }}"
}

// One day of a park whose hours may be any at all.
data Term { from: HalfHour, length: HalfHours, report_lag: Lag, is_skipped: Bool }

test "whatever the hours change to, a run that's logged as printed counts for its own night" (
  terms: [Term; 7],
) {
  // These weeks begin on a Wednesday, and the clocks change in two of them.
  (month, day_of_month) = each((7, 8), (3, 4), (10, 28))
  first = Date.of(2026, month, day_of_month) else panic("that's not a date")
  var watered = List<Watering>(), before: Memory? = none
  for day, term in terms {
    if term.is_skipped { continue }
    today = days_after(first, day)
    when = at_eight(today)
    logged = watered.filter(run => run.logged_on <= day and run.start < when.now)

    // This slope is never full or empty, and runs for a minute in each half hour of the night.
    files = Files {
      park: with_hours(half_hour(term.from), half_hour(term.from + term.length)).file_text(),
      zones: zones_header + "A,1000,60,1,100,1,29,,,{first},100",
      weather: weather_header + first.through(today).map(date => "{date},forecast,0,0\n").join(""),
      runs: runs_header + logged.map(run => "{run.start},A,1\n").join(""),
    }

    made = plan(files, when, before)
    for run in logged {
      expect made.memory.counted.get(runs.RunId { zone: "A", start: run.start })
        == days_after(first, run.day)
    }

    expect made.standings[0].mm.units == 100 * (100 + logged.size)
    expect made.allowance.used + made.allowance.held
      == watered.count(run => (run.day < 5) == (day < 5))
    for cycle in made.schedule.cycles {
      watered.push(one_minute(made.night.opens + 1m * cycle.start, day, day + 1 + term.report_lag))
    }

    before = made.memory
  }
}
