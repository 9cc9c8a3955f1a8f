// How much of this week's water is left.
part allowance_rules

import time { Date }
import ./bookings { Booking, Hold, unreported_minutes }
import ./calendar { Hours, TimeZone }
import ./park { Liters, Park }
import ./runs { Run }
import ./sheet { Problem }
import ./zones { Flow, Zone }

// Each zone's flow in each night's last plan.
pub type PlannedFlows = Map<Date, Map<Text, Flow>>

pub data Allowance {
  week_start: Date,
  weekly: Liters,
  used: Liters,
  held: Liters,
  holds: List<Hold>,
}

// The crew may have run more than the week allows, and then nothing is left.
pub fn Allowance.left(self) -> Liters { max(@weekly - @used - @held, 0) }

// All of the log is used water, but only its rows in `reports` can release any that's held.
pub fn this_week(
  park: Park,
  zones: [Zone],
  log: [Run],
  reports: [Run],
  bookings: [Booking],
  planned: PlannedFlows,
  today: Date,
  time_zone: TimeZone,
) -> Allowance {
  proved require zones.all_distinct(zone => zone.name)

  spec first_day = calendar.week_start(today, park.week_starts)
  spec counted = bookings.filter(booking => first_day <= booking.night < today)
  claim succeeds == counted.all(booking => zones.any(zone => zone.name == booking.zone))
  claim if succeeds {
    result.week_start == first_day and result.weekly == park.weekly_liters
  }

  claim if succeeds {
    result.used == liters_run(log, zones, planned, first_day, today)
  }

  claim if succeeds {
    result.held == liters_unreported(counted, reports, zones, planned, park.hours, time_zone)
  }

  week_start = calendar.week_start(today, park.week_starts)
  flows = flows_by_name(zones)
  booked = earlier_this_week(bookings, week_start, today)
  prove identical(booked, counted)
  if booked.first_where(booking => not flows.has(booking.zone)) is some(orphan) {
    fail missing_zone(orphan)
  }

  this_weeks = log.filter(run => run.night >= week_start)
  used = this_weeks.sum(run => {
    present = flows[run.zone]
    if run.night >= today { return run.minutes * present }
    run.minutes * charged_flow(present, planned, run.zone, run.night)
  })

  prove used == this_weeks.sum(run => liters_of_run(run, zones, planned, today))
  holds = holds_for(booked, reports, park.hours, time_zone)
  prove every hold in holds { flows.get(hold.zone) == flow_of(hold.zone, zones) }
  held =
    holds.sum(hold => hold.minutes * charged_flow(flows[hold.zone], planned, hold.zone, hold.night))
  prove held == liters_held(holds, zones, planned)
  Allowance { week_start, weekly: park.weekly_liters, used, held, holds }
}

// Returns the flow to charge an earlier night at. A change since then may be new nozzles or a
// corrected mistake, so either flow could be the one that really ran.
fn charged_flow(present: Flow, planned: PlannedFlows, zone: Text, night: Date) -> Flow {
  max(present, planned.get(night)?.get(zone) else present)
}

pub fn flows_by_name(zones: [Zone]) -> Map<Text, Flow> {
  proved require zones.all_distinct(zone => zone.name)
  claim every name: Text { result.has(name) == zones.any(zone => zone.name == name) }
  claim every name: Text {
    if result.get(name) is some(flow) { flow == flow_of(name, zones) }
  }

  Map.of(zones, zone => (zone.name, zone.liters_per_minute))
}

fn holds_for(booked: [Booking], reports: [Run], hours: Hours, time_zone: TimeZone) -> List<Hold> {
  claim result.all(hold => booked.any(booking => booking.zone == hold.zone))
  claim every zones: List<Zone>, planned: PlannedFlows {
    liters_held(result, zones, planned)
      == liters_unreported(booked, reports, zones, planned, hours, time_zone)
  }

  var holds = List<Hold>()
  for at, booking in booked {
    invariant every zones: List<Zone>, planned: PlannedFlows {
      liters_held(holds, zones, planned)
        == liters_unreported(booked[..at], reports, zones, planned, hours, time_zone)
    }

    opens = booking.opens_by(hours, time_zone)
    if booking.hold(reports, opens) is some(hold) { holds.push(hold) }
  }

  holds
}

// Without its zone, a booking has no flow and can't be reported, so its water would be spent again.
fn missing_zone(booking: Booking) -> Problem {
  message = "{booking.zone} is gone, but its water for {booking.night} counts toward this "
    + "week. Put it back until the week is over, with off_until if it mustn't run"
  Problem { file: zones.file, message }
}

// This leaves out tonight's, since a second plan for the same night replaces the first.
fn earlier_this_week(bookings: [Booking], week_start: Date, today: Date) -> List<Booking> {
  bookings.filter(booking => week_start <= booking.night < today)
}
