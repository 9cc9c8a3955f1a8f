// All that a morning goes by, read from the text of the files and checked against the memory.
import time
import ./calendar { TimeZone, Today }
import ./checks { LeadUp }
import ./memory { Memory }
import ./park { Park }
import ./runs { Run }
import ./sheet { Problem }
import ./weather { Weather }
import ./zones { Zone }

pub data Files { park: Text, zones: Text, weather: Text, runs: Text }

pub data When {
  today: Today,
  now: Moment,  // The real time, whatever `today` is.
  time_zone: TimeZone,
  is_dry_run: Bool,
}

// Only `parse` can make these.
pub type Inputs {
  pub readonly when: When,
  pub readonly settings: Park,
  pub readonly all_zones: List<Zone>,
  pub readonly known: Weather,
  pub readonly log: List<Run>,
  pub readonly lead_up: LeadUp,
  pub readonly before: Memory,
}
  claim @all_zones.all_distinct(zone => zone.name)
  claim runs.could_have_run(@log, @all_zones, @when.today, @when.now) and runs.has_no_repeats(@log)

pub fn parse(files: Files, when: When, remembered: Memory?, forget_runs: Bool) -> Inputs {
  claim if succeeds {
    identical(result.when, when)
      and result.settings == park.parse(files.park)
      and result.all_zones == zones.parse(files.zones, when.today)
      and identical(result.known, weather.parse(files.weather, when.today))
  }

  claim if succeeds {
    if remembered is some(last) {
      identical(result.before, last) and last.planned_on <= when.today
    } else {
      result.before.settled.is_empty()
        and result.before.bookings.is_empty()
        and result.before.counted.is_empty()
        and time.days_between(result.before.open_from, when.today) == result.settings.replay_days
    }
  }

  claim if succeeds {
    result.log
      == runs.parse(
        files.runs,
        result.all_zones,
        log_context(result.settings, result.all_zones, result.before, when),
      ).recent
  }

  today = when.today
  if remembered is some(last) and today < last.planned_on {
    fail Problem { file: memory.file, message: "it's already been updated for {last.planned_on}" }
  }

  settings = park.parse(files.park)
  all_zones = zones.parse(files.zones, today)
  known = weather.parse(files.weather, today)
  before = remembered else Memory { planned_on: today, open_from: settings.first_recent_day(today) }
  before.refuse_impossible()

  context = log_context(settings, all_zones, before, when)
  log = runs.parse(files.runs, all_zones, context)
  if not forget_runs { runs.refuse_missing(log.recent, context) }
  lead_up = LeadUp(known, before.weather_missing_from(known), log)
  Inputs { when, settings, all_zones, known, log: log.recent, lead_up, before }
}

fn log_context(settings: Park, all_zones: [Zone], before: Memory, when: When) -> runs.Context {
  // The log goes back far enough for the allowance, and for every zone's replay.
  claim result.first_night <= calendar.week_start(when.today, settings.week_starts)
  claim every zone in all_zones { result.first_night <= before.replay_base(zone).date }

  claim result.hours == settings.hours and identical(result.time_zone, when.time_zone)
  claim identical(result.counted, before.counted)
  claim identical(result.planned_hours, before.planned_hours)

  When { today, now, time_zone, .. } = when
  var first_night = calendar.week_start(today, settings.week_starts)
  for zone in all_zones {
    first_night = min(first_night, before.first_replayed_day(zone))
  }

  runs.Context {
    hours: settings.hours,
    time_zone,
    open_from: before.open_from,
    first_night,
    tonight: today,
    now,
    counted: before.counted,
    planned_hours: before.planned_hours,
  }
}
