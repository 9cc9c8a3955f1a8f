// One morning's work, from the text of the park's files to tonight's plan.
import time { Date }
import ./allowance { Allowance }
import ./balance { Level }
import ./calendar { Night, TimeZone, Today, days_after }
import ./memory { Memory }
import ./needs { Outlook, Request }
import ./park
import ./runs { Run }
import ./schedule { Schedule }
import ./sheet { Problem }
import ./soil { Depth, Mm, Moisture }
import ./timetable { is_sound, liters_of }
import ./weather { Weather }
import ./zones { Zone }

pub data Files { park: Text, zones: Text, weather: Text, runs: Text }

pub data When { today: Today, now: Moment, time_zone: TimeZone }

// How one zone stands this morning, and where it's heading. `correction` is how much of `mm` is
// due to weather that has been revised since the last plan.
pub data Standing { mm: Depth, correction: Mm, outlook: Outlook }

pub data Plan {
  today: weather.Day,
  revisions: List<weather.Revision>,
  standings: List<Standing>,
  allowance: Allowance,
  night: Night,
  requests: List<Request>,
  schedule: Schedule,
  memory: Memory,
}

pub fn plan(
  files: Files,
  when: When,
  remembered: Memory? = none,
  forget_runs: Bool = false,
) -> Plan {
  claim if succeeds {
    is_sound(result.schedule.cycles, result.schedule.grants, result.night.minutes)
  }

  claim if succeeds { never_overspends(result.schedule, result.allowance) }
  claim if succeeds {
    every each in result.standings { 0 <= each.mm <= each.outlook.zone.capacity_mm }
  }

  When { today, now, time_zone } = when
  if remembered is some(last) and today < last.planned_on {
    fail Problem { file: memory.file, message: "it's already been updated for {last.planned_on}" }
  }

  settings = park.parse(files.park)
  all_zones = zones.parse(files.zones, today)
  known = weather.parse(files.weather, today)
  first_recent_day = days_after(today, -settings.replay_days)
  before = remembered else Memory { planned_on: today, open_from: first_recent_day }

  first_night = first_needed(before, all_zones, calendar.week_start(today, settings.week_starts))
  context = runs.Context {
    hours: settings.hours,
    time_zone,
    first_night,
    now,
    counted: before.counted,
  }

  log = runs.parse(files.runs, all_zones, context)
  if not forget_runs { runs.refuse_missing(log, context, before.open_from) }

  standings = all_zones.map(zone => standing(zone, before, today, known, log))
  week = allowance.this_week(settings, all_zones, log, before.bookings, today, time_zone)
  night = settings.hours.night(today, time_zone)
  requests = needs.requests(standings.map(each => each.outlook), today)
  tonight = schedule.plan(requests, week.left(), night.minutes)

  open_from = max(before.open_from, first_recent_day)
  after = Memory {
    planned_on: today,
    open_from,
    settled: settle(all_zones, before, open_from, known, log),
    counted: before.counted_after(log, open_from),
    bookings: allowance.worth_keeping(before.bookings, today)
      + allowance.book(tonight, log, today, night.opens),
    weather_used: known.days(open_from, today),
  }

  Plan {
    today: known.on(today),
    revisions: known.revisions(before.weather_used, today),
    standings,
    allowance: week,
    night,
    requests,
    schedule: tonight,
    memory: after,
  }
}

// Tonight can't put the week over its allowance, even if everything that's unreported did run.
spec fn never_overspends(tonight: Schedule, week: Allowance) -> Bool {
  liters = liters_of(tonight.cycles, tonight.grants)
  liters <= 0 or week.used + week.held + liters <= week.weekly
}

// Returns the first night that counts toward the allowance or any zone's replay.
fn first_needed(before: Memory, all_zones: [Zone], week_start: Date) -> Date {
  var first = week_start
  for zone in all_zones { first = min(first, before.opening(zone).date) }
  first
}

fn standing(zone: Zone, before: Memory, today: Date, known: Weather, log: [Run]) -> Standing {
  claim if succeeds { result.mm <= result.outlook.zone.capacity_mm }

  opening = before.opening(zone)
  level = balance.carry(zone, opening, today, known, log)
  unrevised = balance.carry(zone, opening, today, known.reverted(before.weather_used), log)
  tomorrow = balance.carry(zone, level, days_after(today, 1), known, log).moisture
  Standing {
    mm: level.moisture.mm,
    correction: level.moisture.mm - unrevised.moisture.mm,
    outlook: Outlook { zone, mm: tomorrow.mm, unmet: tomorrow.unmet },
  }
}

// Returns the moisture on this morning of each zone whose history goes back that far.
fn settle(
  all_zones: [Zone],
  before: Memory,
  date: Date,
  known: Weather,
  log: [Run],
) -> Map<Text, Moisture> {
  var settled = Map<Text, Moisture>()
  for zone in all_zones {
    opening = before.opening(zone)
    if opening.date <= date {
      settled[zone.name] = balance.carry(zone, opening, date, known, log).moisture
    }
  }

  settled
}
