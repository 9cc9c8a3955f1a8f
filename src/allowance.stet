// How much of this week's water is left.
import json { Json }
import time { Date }
import ./calendar
import ./park { Liters, Park }
import ./runs { Run, minutes_run }
import ./schedule { Schedule }
import ./zones { Zone }

// What the log will show for one zone and night, if the schedule is followed.
pub data Booking { night: Date, zone: Text, rows: u32, minutes: u32 }
pub Booking is Json

// Scheduled watering that isn't in the log yet. It may have run, so its water can't be spent again.
pub data Hold { night: Date, zone: Text, rows: Size, minutes: Size }

pub data Allowance {
  week_start: Date,
  weekly: Liters,
  used: Liters,
  held: Liters,
  holds: List<Hold>,
}

// The crew may have run more than the week allows, and then nothing is left.
pub fn Allowance.left(self) -> Liters { max(@weekly - @used - @held, 0) }

pub fn this_week(
  park: Park,
  zones: [Zone],
  log: [Run],
  bookings: [Booking],
  today: Date,
) -> Allowance {
  week_start = calendar.week_start(today, park.week_starts)
  flows = Map.of(zones, zone => (zone.name, zone.liters_per_minute))
  used = log.filter(run => run.night >= week_start).sum(run => run.minutes * flows[run.zone])
  holds = earlier_this_week(bookings, week_start, today)
    .filter(booking => flows.has(booking.zone))
    .filter_map(booking => booking.hold(log))
  held = holds.sum(hold => hold.minutes * flows[hold.zone])
  Allowance { week_start, weekly: park.weekly_liters, used, held, holds }
}

// This leaves out tonight's, since a second plan for the same night replaces the first.
pub fn earlier_this_week(bookings: [Booking], week_start: Date, today: Date) -> List<Booking> {
  bookings.filter(booking => week_start <= booking.night < today)
}

// A night has been reported once the log has all of its minutes, or a row for each of its cycles.
fn Booking.hold(self, log: [Run]) -> Hold? {
  rows = Int(@rows) - rows_logged(log, @zone, @night)
  minutes = Int(@minutes) - minutes_run(log, @zone, @night)
  if rows > 0 and minutes > 0 { Hold { night: @night, zone: @zone, rows, minutes } } else { none }
}

// Runs that are already logged for today are included, so that they can't pass for tonight's.
pub fn book(schedule: Schedule, log: [Run], night: Date) -> List<Booking> {
  var bookings = List<Booking>()
  for at, grant in schedule.grants {
    if grant.minutes == 0 { continue }
    zone = grant.zone.name
    rows = rows_logged(log, zone, night) + schedule.cycles.count(cycle => cycle.request == at)
    minutes = minutes_run(log, zone, night) + grant.minutes
    bookings.push(Booking { night, zone, rows: u32(rows), minutes: u32(minutes) })
  }

  bookings
}

fn rows_logged(log: [Run], zone: Str, night: Date) -> Size {
  log.count(run => run.zone == zone and run.night == night)
}
