// What every plan keeps to, in terms of the inputs that it was made from. Only claims use these.
import time { Date, epoch_day }
import ./ahead { Ahead }
import ./allowance { Allowance }
import ./balance { moisture_on }
import ./bookings
import ./calendar { minute_micros }
import ./inputs { Inputs, When }
import ./morning { Plan, Standing }
import ./needs { Outlook, Request }
import ./runs { Run }
import ./schedule { Schedule }
import ./soil { Moisture }
import ./timetable { lets_slopes_soak, liters_asked, liters_of }
import ./zones { Zone }

// Tonight can't put the week over its allowance, even if everything that's unreported did run.
pub spec fn never_overspends(tonight: Schedule, week: Allowance) -> Bool {
  liters = liters_of(tonight.cycles, tonight.grants)
  liters <= 0 or week.used + week.held + liters <= week.weekly
}

// The slopes, flows and capacities that the other claims go by are those in zones.csv, and no zone
// can get around its pause by having two grants.
pub spec fn uses_the_listed_zones(plan: Plan, given: Inputs) -> Bool {
  plan.standings.size == given.all_zones.size
    and (every at, each in plan.standings { each.outlook.zone == given.all_zones[at] })
    and plan.schedule.grants.all(grant => given.all_zones.has(grant.zone))
    and plan.schedule.grants.all_distinct(grant => grant.zone.name)
}

// On a night that park.json lists, no valve opens and nothing is booked.
pub spec fn keeps_closed_nights_dry(plan: Plan, given: Inputs) -> Bool {
  today = given.when.today
  plan.is_closed == given.settings.lists(today)
    and if plan.is_closed {
      plan.requests.is_empty()
        and plan.schedule.cycles.is_empty()
        and plan.memory.bookings.all(booking => booking.night != today)
    }
}

// The lowest mornings, the rain to leave room for and the reserve all go by the rows of
// weather.csv.
pub spec fn looks_ahead(plan: Plan, given: Inputs) -> Bool {
  week = plan.allowance
  plan.coming.follows(given.settings, given.known, given.when.today)
    and plan.standings.all(each => sees_what_is_coming(each.outlook, plan.coming))
    and plan.reserve == min(reserve(plan, given), max(week.weekly - week.used - week.held, 0))
}

pub spec fn sees_what_is_coming(outlook: Outlook, coming: Ahead) -> Bool {
  coming.has_lowest(outlook.zone, outlook.mm, outlook.lowest)
    and outlook.net_rain.units == coming.rain_over_drying(outlook.zone)
}

spec fn reserve(plan: Plan, given: Inputs) -> Int {
  plan.coming.liters_reserved(given.all_zones, plan.allowance.week_start)
}

// An established zone only gets water if the week can pay for it, for the zones ahead of it, for
// all that's used or held, and for the whole reserve.
pub spec fn spares_the_reserve(plan: Plan, given: Inputs) -> Bool {
  week = plan.allowance
  every at, grant in plan.schedule.grants {
    if grant.minutes > 0 and not grant.zone.is_young(given.when.today) {
      given_out =
        liters_asked(plan.schedule.grants[..at]) + grant.minutes * grant.zone.liters_per_minute
      week.used + week.held + given_out + reserve(plan, given) <= week.weekly
    }
  }
}

// The water is shared out along the line, and no zone gets more than it asked for.
pub spec fn lines_up_by_need(plan: Plan, given: Inputs) -> Bool {
  is_the_line(plan.requests, plan.standings, given)
    and plan.schedule.grants.size == plan.requests.size
    and schedule.gives_no_extra(plan.schedule.grants, plan.requests)
}

// On an open night, just the zones that want water are in line for it, with the thirstiest first.
pub spec fn is_the_line(requests: [Request], standings: [Standing], given: Inputs) -> Bool {
  today = given.when.today
  outlooks = standings.map(each => each.outlook)
  if given.settings.lists(today) { return requests.is_empty() }
  needs.has_just_the_thirsty(requests, outlooks, today, given.settings.min_run_minutes)
    and needs.is_in_order_of_need(requests, outlooks, today)
}

// Every run lasts at least `min_run_minutes`, unless it's already at its slope's limit.
pub spec fn schedules_no_short_run(plan: Plan, given: Inputs) -> Bool {
  every cycle in plan.schedule.cycles {
    plan.schedule.grants.get(cycle.request) is some(grant)
      and (cycle.minutes >= given.settings.min_run_minutes
        or (grant.zone.max_run_minutes is some(longest) and cycle.minutes == longest))
  }
}

// Each zone in line gets all that it wants, unless the water that it may use or the night's time
// runs out, and the plan says which.
pub spec fn waters_all_it_can(plan: Plan) -> Bool {
  week = plan.allowance
  left = max(week.weekly - week.used - week.held, 0)
  schedule.serves_in_turn(plan.schedule, plan.requests, left, plan.reserve, plan.night.minutes)
    and schedule.gives_the_right_reasons(plan.schedule, plan.requests, left, plan.reserve)
}

// Used is all of the week's logged runs, and Held all that's unreported of its earlier nights. Each
// of those is for a zone that's listed, so none counts at a flow of 0.
pub spec fn counts_the_whole_week(week: Allowance, given: Inputs) -> Bool {
  Inputs { when, settings, all_zones, log, before, .. } = given
  booked = before.bookings.filter(booking => week.week_start <= booking.night < when.today)
  planned = before.planned_flows
  week.weekly == settings.weekly_liters
    and 0 <= time.days_between(week.week_start, when.today) <= 6
    and week.week_start.weekday() == Int(settings.week_starts) + 1
    and booked.all(booking => all_zones.any(zone => zone.name == booking.zone))
    and week.used == allowance.liters_run(log, all_zones, planned, week.week_start, when.today)
    and week.held == allowance.liters_unreported(
      booked,
      reports(given),
      all_zones,
      planned,
      settings.hours,
      when.time_zone,
    )
}

pub spec fn reports(given: Inputs) -> [Run] {
  given.log.filter(run => not bookings.has_changed_zone(run, given.log, given.before.prior_rows))
}

// All of tonight is booked, and an earlier booking stays as it is while any week could include it.
// The same goes for the flows.
pub spec fn remembers_what_is_scheduled(plan: Plan, given: Inputs) -> Bool {
  today = given.when.today
  kept = given.before.bookings.filter(booking => 1 <= time.days_between(booking.night, today) < 7)
  kept.is_prefix_of(plan.memory.bookings)
    and bookings.books_every_minute(
      plan.memory.bookings[kept.size..],
      plan.schedule,
      given.log,
      today,
      plan.night.opens,
    )
    and given.before.has_kept_flows(plan.memory.planned_flows, today, given.all_zones)
    and plan.memory.planned_on == today
}

// A saved plan keeps each recent booking that may have run, even if it's for the same night. One
// from older memory may gain its runs' lengths.
pub spec fn forgets_nothing_that_may_have_run(plan: Plan, given: Inputs) -> Bool {
  When { today, now, is_dry_run, .. } = given.when
  if is_dry_run { return true }
  every booking in given.before.bookings {
    if 0 <= time.days_between(booking.night, today) < 7
        and bookings.may_have_run_unreported(booking, reports(given), plan.night.opens, now) {
      plan.memory.bookings.any(kept => kept == booking or bookings.without_lengths(kept) == booking)
    }
  }
}

// The moisture that's shown and remembered comes from the weather and the logged runs alone. No
// schedule or booking comes into it.
pub spec fn credits_only_logged_runs(plan: Plan, given: Inputs) -> Bool {
  Inputs { when, settings, all_zones, log, before, .. } = given
  oldest_open = max(epoch_day(before.open_from), epoch_day(when.today) - settings.replay_days)
  plan.standings.all(each => is_shown_right(each, given))
    and epoch_day(plan.memory.open_from) == oldest_open
    and is_settled_right(plan.memory.settled, all_zones, plan.memory.open_from, given)
    and before.has_kept_nights(plan.memory.counted, log, plan.memory.open_from)
}

pub spec fn is_shown_right(shown: Standing, given: Inputs) -> Bool {
  Inputs { when, known, log, before, .. } = given
  zone = shown.outlook.zone
  from = before.replay_base(zone)
  shown.mm.units == moisture_on(zone, from, epoch_day(when.today), known, log)
    and shown.outlook.mm.units == moisture_on(zone, from, epoch_day(when.today) + 1, known, log)
}

pub spec fn is_settled_right(
  settled: Map<Text, Moisture>,
  zones: [Zone],
  date: Date,
  given: Inputs,
) -> Bool {
  Inputs { known, log, before, .. } = given
  (every name, _ in settled { zones.any(zone => zone.name == name) }) and every zone in zones {
    from = before.replay_base(zone)
    if settled.get(zone.name) is some(kept) {
      from.date <= date
        and kept.mm <= zone.capacity_mm
        and kept.mm.units == moisture_on(zone, from, epoch_day(date), known, log)
    } else {
      from.date > date
    }
  }
}

// Whenever a valve is open, the local clock is inside tonight's hours, and past the end of those
// that last night was planned with.
pub spec fn keeps_to_the_clock(plan: Plan, given: Inputs) -> Bool {
  When { today, time_zone, .. } = given.when
  hours = given.settings.hours
  last_night = given.before.planned_hours.get(calendar.days_after(today, -1))
  hours.are_used_in_full(plan.night, today, time_zone, last_night)
    and every cycle in plan.schedule.cycles {
      every moment: Moment {
        elapsed = moment.micros() - plan.night.opens.micros()
        if cycle.start * minute_micros <= elapsed < (cycle.start + cycle.minutes) * minute_micros {
          hours.permit(moment, today, time_zone)
            and (if last_night is some(planned) {
              planned.have_closed_by(moment, today, time_zone)
            })
        }
      }
    }
}

// No slope is scheduled until its pause after every logged run is over, and no zone is asked to
// wait longer than that.
pub spec fn lets_logged_water_soak(plan: Plan, given: Inputs) -> Bool {
  plan.requests.all(
    request => runs.is_first_soaked(given.log, request.zone, plan.night.opens, request.ready_at)
  )
    and every cycle in plan.schedule.cycles {
      plan.schedule.grants.get(cycle.request) is some(grant)
        and runs.has_soaked(given.log, grant.zone, plan.night.opens, cycle.start)
    }
}

// A zone's request waits as long as its standing says, and none of its cycles starts any sooner.
pub proof fn waiting_is_passed_on(plan: Plan, given: Inputs) {
  require every each in plan.standings {
    runs.is_first_soaked(given.log, each.outlook.zone, plan.night.opens, each.outlook.ready_at)
  }

  require lines_up_by_need(plan, given)
  require lets_slopes_soak(plan.schedule.cycles, plan.schedule.grants)
  claim lets_logged_water_soak(plan, given)
}
