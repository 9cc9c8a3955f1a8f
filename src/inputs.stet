// All that a morning goes by, read from the text of the files and checked against the memory.
import time { Date }
import ./calendar { TimeZone, Today }
import ./memory { Memory }
import ./park { Park }
import ./runs { Run }
import ./sheet { Problem }
import ./weather { Weather }
import ./zones { Zone }

pub data Files { park: Text, zones: Text, weather: Text, runs: Text }

pub data When { today: Today, now: Moment, time_zone: TimeZone }

// Only `parse` can make these.
pub type Inputs {
  pub readonly when: When,
  pub readonly settings: Park,
  pub readonly all_zones: List<Zone>,
  pub readonly known: Weather,
  pub readonly log: List<Run>,
  pub readonly before: Memory,
}
  claim @all_zones.all_distinct(zone => zone.name)

pub fn parse(files: Files, when: When, remembered: Memory?, forget_runs: Bool) -> Inputs {
  claim if succeeds {
    identical(result.when, when)
      and result.settings == park.parse(files.park)
      and result.all_zones == zones.parse(files.zones, when.today)
      and identical(result.known, weather.parse(files.weather, when.today))
  }

  claim if succeeds {
    if remembered is some(last) {
      identical(result.before, last) and last.planned_on <= when.today
    } else {
      result.before.settled.is_empty() and result.before.bookings.is_empty()
    }
  }

  When { today, now, time_zone } = when
  if remembered is some(last) and today < last.planned_on {
    fail Problem { file: memory.file, message: "it's already been updated for {last.planned_on}" }
  }

  settings = park.parse(files.park)
  all_zones = zones.parse(files.zones, today)
  known = weather.parse(files.weather, today)
  before = remembered else Memory { planned_on: today, open_from: settings.first_recent_day(today) }

  first_night = first_needed(before, all_zones, calendar.week_start(today, settings.week_starts))
  context = runs.Context {
    hours: settings.hours,
    time_zone,
    first_night,
    now,
    counted: before.counted,
  }

  log = runs.parse(files.runs, all_zones, context)
  if not forget_runs { runs.refuse_missing(log, context, before.open_from) }
  Inputs { when, settings, all_zones, known, log, before }
}

// Returns the first night that counts toward the allowance or any zone's replay.
fn first_needed(before: Memory, all_zones: [Zone], week_start: Date) -> Date {
  var first = week_start
  for zone in all_zones { first = min(first, before.opening(zone).date) }
  first
}
