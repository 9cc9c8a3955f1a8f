// One morning's work, from the text of the park's files to tonight's plan.
import time { Date }
import ./allowance { Allowance }
import ./balance { Level }
import ./calendar { Night, TimeZone, Today, days_after }
import ./needs { Outlook, Request }
import ./park
import ./runs
import ./schedule { Schedule }
import ./soil { Depth }
import ./weather
import ./zones

pub data Files { park: Text, zones: Text, weather: Text, runs: Text }

pub data When { today: Today, now: Moment, time_zone: TimeZone }

// How one zone stands this morning, and where it's heading.
pub data Standing { mm: Depth, outlook: Outlook }

pub data Plan {
  today: weather.Day,
  standings: List<Standing>,
  allowance: Allowance,
  night: Night,
  requests: List<Request>,
  schedule: Schedule,
}

pub fn plan(files: Files, when: When) -> Plan {
  When { today, now, time_zone } = when
  settings = park.parse(files.park)
  all_zones = zones.parse(files.zones, today)
  known = weather.parse(files.weather, today)

  openings = all_zones.map(zone => Level { date: zone.checked_on, mm: zone.checked_mm })
  first_night = earliest(openings, calendar.week_start(today, settings.week_starts))
  context = runs.Context { hours: settings.hours, time_zone, first_night, now }
  log = runs.parse(files.runs, all_zones, context)

  var standings = List<Standing>()
  for at, zone in all_zones {
    level = balance.carry(zone, openings[at], today, known, log)
    tomorrow = balance.carry(zone, level, days_after(today, 1), known, log)
    standings.push(Standing { mm: level.mm, outlook: Outlook { zone, mm: tomorrow.mm } })
  }

  week = allowance.this_week(settings, all_zones, log, today)
  night = settings.hours.night(today, time_zone)
  requests = needs.requests(standings.map(standing => standing.outlook), today)
  tonight = schedule.plan(requests, week.left(), night.minutes)
  Plan { today: known.on(today), standings, allowance: week, night, requests, schedule: tonight }
}

fn earliest(levels: [Level], latest: Date) -> Date {
  min(levels.map(level => level.date).min() else latest, latest)
}
