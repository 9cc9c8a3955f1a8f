// What each night's plan scheduled, and which rows of the log report that it has run.
part bookings_older, bookings_rules

import json { Json }
import time { Date }
import ./calendar { Hours, TimeZone, could_share_a_week }
import ./runs { Minutes, Run, RunId }
import ./schedule { Schedule }
import ./sheet { Problem }
import ./timetable { minutes_of }

// What the log will show for one zone and night, if the schedule is followed. Only older memory
// lacks `opens` or `lengths`, and bookings_older.stet makes up for that.
pub data Booking {
  night: Date,
  zone: Text,
  rows: u32,
  minutes: u32,
  opens: Moment?,              // By the hours that the night was planned with.
  prior: List<PriorRun> = [],  // The part of `rows` and `minutes` that wasn't scheduled.
  lengths: Lengths?,
}

pub Booking is Json

// The minutes of each of a zone's scheduled runs, with the longest last.
pub type Lengths = List<Length> where it.is_sorted(), "must be in order"
pub type Length = Int where 1 <= it <= u32.max_value()

// A run that was already in the log when its night was planned, with the minutes that it had then.
pub data PriorRun { start: Moment, minutes: Minutes }
pub PriorRun is Json

// The same rows again, for every zone of each recent night. Both are needed. A booking's `prior` is
// part of its totals, and tells its zone's corrected rows from new ones. But a row can be moved in
// from a zone that got no water and so has no booking, and only these can show that.
pub type PriorRows = Map<Date, Map<RunId, Minutes>>

// Scheduled watering that isn't in the log yet. It may have run, so its water can't be spent again.
pub data Hold { night: Date, zone: Text, rows: Size, minutes: Size }

// Runs that are already logged for today are included, so that they can't pass for tonight's.
pub fn book(schedule: Schedule, log: [Run], night: Date, opens: Moment) -> List<Booking> {
  proved require every at, grant in schedule.grants {
    minutes_of(schedule.cycles, at) == grant.minutes
  }

  claim books_every_minute(result, schedule, log, night, opens)

  var bookings = List<Booking>()
  for at, grant in schedule.grants {
    // There are as many bookings as grants that got water so far.
    invariant bookings.size == schedule.grants[..at].count(each => each.minutes > 0)

    // Each of those grants has one.
    invariant every i in 0..at {
      schedule.grants[i].minutes == 0
        or any booking in bookings { is_booking_of(booking, schedule, i, log) }
    }

    if grant.minutes == 0 { continue }
    zone = grant.zone.name
    prior =
      runs_on(log, zone, night).map(run => PriorRun { start: run.start, minutes: run.minutes })
    own = schedule.cycles.filter(cycle => cycle.request == at)
    lengths: Lengths = own.map(cycle => Length(cycle.minutes)).sorted()
    rows = prior.size + own.size
    minutes = prior.sum(run => run.minutes) + grant.minutes
    bookings.push(Booking {
      night,
      zone,
      rows: u32(rows),
      minutes: u32(minutes),
      opens,
      prior,
      lengths,
    })

    prove is_booking_of(bookings[bookings.size - 1], schedule, at, log)
  }

  bookings
}

// Returns the earlier nights' bookings that could still count toward the week.
pub fn worth_keeping(bookings: [Booking], today: Date) -> List<Booking> {
  bookings.filter(booking => booking.night < today and could_share_a_week(booking.night, today))
}

// Once a night's hours have opened, the crew may have followed its plan. So until that's reported,
// or too old to count toward any week, only the same bookings can take its place.
pub fn refuse_replacing(
  earlier: [Booking],
  latest: [Booking],
  reports: [Run],
  opens: Moment,
  now: Moment,
) {
  claim fails
    == (not is_same_plan(earlier, latest)
      and earlier.any(booking => may_have_run_unreported(booking, reports, opens, now)))

  if earlier == latest or is_older_form_of(earlier, latest) { return }
  for booking in earlier {
    opened = booking.opens_or(opens)
    if 0s <= now - opened < 24h * 7 and booking.hold(reports, opened) is not none {
      message = "{booking.zone} may have run on {booking.night}, so that night's plan can't change "
        + "until it's logged. Log 0 minutes for any run that didn't happen"
      fail Problem { file: runs.file, message }
    }
  }
}

// Returns the rows that may release held water. The others still count as used.
pub fn reports_in(log: [Run], prior_rows: PriorRows) -> List<Run> {
  log.filter(run => not has_changed_zone(run, log, prior_rows))
}

// Says if this row was logged under another zone when its night was last planned.
pub fn has_changed_zone(run: Run, log: [Run], prior_rows: PriorRows) -> Bool {
  rows = prior_rows.get(run.night) else return false
  not rows.has(run.id()) and rows.any((id, minutes) => {
    id.start == run.start and minutes == run.minutes and log.all(each => each.id() != id)
  })
}

// Each new row that isn't early reports one run. It can't say which, so the longest stay held.
pub fn Booking.hold(self, reports: [Run], opens: Moment) -> Hold? {
  claim (result?.minutes else 0) == unreported_minutes(self, reports, opens)
  claim if result is some(held) {
    held.zone == @zone and held.night == @night and held.minutes > 0
  }

  claim if @lengths is some(scheduled) {
    (result?.rows else 0) == max(scheduled.size - report_count(self, reports, opens), 0)
  }

  lengths = @lengths else return @older_hold(reports, opens)
  logged = runs_on(reports, @zone, @night)
  added = logged.filter(run => {
    not is_early(run.start, run.minutes, opens) and @prior.all(prior => prior.start != run.start)
  })

  // A prior run that's gone may be one of the added rows, with its start corrected. An early one is
  // more likely a deleted valve test, unless one of them has its minutes.
  moved = @prior.count(prior => {
    logged.all(run => run.start != prior.start)
      and (not is_early(prior.start, prior.minutes, opens)
        or added.any(run => run.minutes == prior.minutes))
  })

  prove added == added_runs(self, logged, opens)
  prove moved == @prior.count(prior => may_have_moved(prior, logged, added, opens))
  rows = lengths.size - max(added.size - moved, 0)
  if rows <= 0 { return none }
  Hold { night: @night, zone: @zone, rows, minutes: lengths.last_items(rows).sum() }
}

// A run that's over by the time the hours open, such as a valve test, can't be a scheduled one.
// But 0 minutes at the opening itself is how the crew reports a first run that didn't happen.
fn is_early(start: Moment, minutes: Minutes, opens: Moment) -> Bool {
  start < opens and start + 1m * minutes <= opens
}

fn runs_on(log: [Run], zone: Str, night: Date) -> List<Run> {
  log.filter(run => run.zone == zone and run.night == night)
}
