// One morning's work, from the text of the park's files to tonight's plan.
import time { Date, epoch_day }
import ./ahead { Ahead }
import ./allowance { Allowance }
import ./balance
import ./bookings { Booking }
import ./calendar { Night, days_after }
import ./inputs { Files, Inputs, When }
import ./memory { Memory }
import ./needs { Outlook, Request }
import ./park { Liters }
import ./promises
import ./runs { Run }
import ./schedule { Schedule }
import ./soil { Depth, Mm, Moisture }
import ./timetable { is_sound, minutes_of }
import ./weather
import ./zones { Zone }

// How one zone stands this morning, and where it's heading. `correction` is how much of `mm` is
// due to weather that has been revised since the last plan.
pub data Standing { mm: Depth, correction: Mm, outlook: Outlook }

pub data Plan {
  today: weather.Day,
  revisions: List<weather.Revision>,
  coming: Ahead,
  standings: List<Standing>,
  allowance: Allowance,
  reserve: Liters,  // The part of what the allowance has left that's kept for young plantings.
  night: Night,
  is_closed: Bool,
  requests: List<Request>,
  schedule: Schedule,
  memory: Memory,
}

pub fn plan(
  files: Files,
  when: When,
  remembered: Memory? = none,
  forget_runs: Bool = false,
) -> Plan {
  claim if succeeds {
    identical(result, decide(inputs.parse(files, when, remembered, forget_runs)))
  }

  decide(inputs.parse(files, when, remembered, forget_runs))
}

fn decide(given: Inputs) -> Plan {
  claim if succeeds {
    is_sound(result.schedule.cycles, result.schedule.grants, result.night.minutes)
  }

  claim if succeeds { promises.never_overspends(result.schedule, result.allowance) }
  claim if succeeds {
    every each in result.standings { 0 <= each.mm <= each.outlook.zone.capacity_mm }
  }

  claim if succeeds { promises.uses_the_listed_zones(result, given) }
  claim if succeeds { promises.keeps_closed_nights_dry(result, given) }
  claim if succeeds { promises.looks_ahead(result, given) }
  claim if succeeds { promises.spares_the_reserve(result, given) }
  claim if succeeds { promises.lines_up_by_need(result, given) }
  claim if succeeds { promises.schedules_no_short_run(result, given) }
  claim if succeeds { promises.waters_all_it_can(result) }
  claim if succeeds { promises.counts_the_whole_week(result.allowance, given) }
  claim if succeeds { promises.remembers_what_is_scheduled(result, given) }
  claim if succeeds { promises.forgets_nothing_that_may_have_run(result, given) }
  claim if succeeds { promises.credits_only_logged_runs(result, given) }
  claim if succeeds { promises.keeps_to_the_clock(result, given) }
  claim if succeeds { promises.lets_logged_water_soak(result, given) }

  Inputs { when, settings, all_zones, known, log, before, .. } = given
  When { today, time_zone, .. } = when
  last_night = before.planned_hours.get(days_after(today, -1))
  night = settings.hours.night(today, time_zone, last_night)
  coming = ahead.look(settings, known, today)
  standings = all_zones.map(zone => standing(given, zone, night.opens, coming))
  reports = bookings.reports_in(log, before.prior_rows)
  week = week_so_far(given, reports)

  requests = line_up(given, standings)
  reserve = coming.reserve(all_zones, week.week_start, week.left())
  tonight = schedule.plan(requests, week.left(), night.minutes, reserve)
  booked = book_tonight(given, tonight, reports, night.opens)
  after = remember(given, booked)

  made = Plan {
    today: known.on(today),
    revisions: known.revisions(before.weather_used, today),
    coming,
    standings,
    allowance: week,
    reserve,
    night,
    is_closed: settings.is_closed(today),
    requests,
    schedule: tonight,
    memory: after,
  }

  proof promises.waiting_is_passed_on(made, given)
  made
}

fn standing(given: Inputs, zone: Zone, opens: Moment, coming: Ahead) -> Standing {
  claim if succeeds {
    result.outlook.zone == zone and result.mm <= zone.capacity_mm
  }

  claim if succeeds { promises.is_shown_right(result, given) }
  claim if succeeds { promises.sees_what_is_coming(result.outlook, coming) }
  claim if succeeds {
    runs.is_first_soaked(given.log, zone, opens, result.outlook.ready_at)
  }

  Inputs { known, log, before, .. } = given
  today = given.when.today
  opening = before.opening(zone, given.lead_up)
  proof balance.missed_drying_is_ignored(
    zone,
    opening,
    before.replay_base(zone),
    epoch_day(today),
    known,
    log,
  )
  level = balance.carry(zone, opening, today, known, log)
  unrevised = balance.carry(zone, opening, today, known.reverted(before.weather_used), log)
  tomorrow = balance.carry(zone, level, days_after(today, 1), known, log).moisture
  ready_at = runs.soaked_at(log, zone, opens)
  Standing {
    mm: level.moisture.mm,
    correction: level.moisture.mm - unrevised.moisture.mm,
    outlook: Outlook {
      zone,
      mm: tomorrow.mm,
      unmet: tomorrow.unmet,
      ready_at,
      lowest: coming.lowest(zone, tomorrow.mm),
      net_rain: coming.net_rain(zone),
    },
  }
}

fn week_so_far(given: Inputs, reports: [Run]) -> Allowance {
  proved require reports == promises.reports(given)
  claim if succeeds { promises.counts_the_whole_week(result, given) }

  Inputs { when, settings, all_zones, log, before, .. } = given
  When { today, time_zone, .. } = when
  allowance.this_week(
    settings, all_zones, log, reports, before.bookings, before.planned_flows, today, time_zone,
  )
}

// Returns what the zones ask for, in order of need. On a closed night none asks for anything.
fn line_up(given: Inputs, standings: [Standing]) -> List<Request> {
  proved require standings.size == given.all_zones.size
    and every at, each in standings { each.outlook.zone == given.all_zones[at] }
  claim promises.is_the_line(result, standings, given)
  claim result.all(request => given.all_zones.has(request.zone) and request.has_no_short_run())
  claim result.all_distinct(request => request.zone.name)
  claim result.all(request => request.is_young == request.zone.is_young(given.when.today))
  claim result.all(request => request.shortest == given.settings.min_run_minutes)

  today = given.when.today
  if given.settings.is_closed(today) { return [] }

  outlooks = standings.map(each => each.outlook)
  prove outlooks.all_distinct(outlook => outlook.zone.name)
  needs.requests(outlooks, today, given.settings.min_run_minutes)
}

// Fails if saving these bookings would replace others that may have run.
fn book_tonight(given: Inputs, tonight: Schedule, reports: [Run], opens: Moment) -> List<Booking> {
  proved require every at, grant in tonight.grants {
    minutes_of(tonight.cycles, at) == grant.minutes
  }

  When { today, now, is_dry_run, .. } = given.when
  booked = bookings.book(tonight, given.log, today, opens)
  if not is_dry_run {
    replaced = given.before.bookings.filter(booking => booking.night == today)
    bookings.refuse_replacing(replaced, booked, reports, opens, now)
  }

  booked
}

// Returns the memory that this morning leaves for the next.
fn remember(given: Inputs, booked: [Booking]) -> Memory {
  Inputs { when, settings, all_zones, known, log, lead_up, before } = given
  today = when.today
  open_from = max(before.open_from, settings.first_recent_day(today))
  Memory {
    planned_on: today,
    open_from,
    settled: settle(given, open_from),
    histories: before.histories_after(all_zones, open_from, lead_up),
    counted: before.counted_after(log, open_from),
    planned_hours: before.hours_after(today, settings.hours, open_from),
    planned_flows: before.flows_after(today, all_zones),
    prior_rows: before.prior_rows_after(today, log),
    bookings: bookings.worth_keeping(before.bookings, today) + booked,
    weather_used: known.days(open_from, today),
    weather_deleted: before.weather_missing_from(known).filter(day => day.date >= open_from),
  }
}

// Returns the moisture on this morning of each zone whose history goes back that far.
fn settle(given: Inputs, date: Date) -> Map<Text, Moisture> {
  claim if succeeds {
    promises.is_settled_right(result, given.all_zones, date, given)
  }

  var settled = Map<Text, Moisture>()
  for at, zone in given.all_zones {
    invariant promises.is_settled_right(settled, given.all_zones[..at], date, given)

    if given.before.first_replayed_day(zone) > date { continue }
    opening = given.before.opening(zone, given.lead_up)
    settled[zone.name] = balance.carry(zone, opening, date, given.known, given.log).moisture
  }

  settled
}
