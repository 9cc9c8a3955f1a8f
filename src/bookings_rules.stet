// The terms that the bookings' claims use, and what follows from them.
part of bookings

// Each report takes away the shortest run that's left.
pub spec fn unreported_minutes(booking: Booking, reports: [Run], opens: Moment) -> Int {
  lengths = booking.lengths else return older_unreported_minutes(booking, reports, opens)
  lengths[min(report_count(booking, reports, opens), lengths.size)..].sum()
}

// These are the rows in the hours with new starts, less any that could be corrected prior runs.
spec fn report_count(booking: Booking, reports: [Run], opens: Moment) -> Int {
  own = own_runs(booking, reports)
  added = added_runs(booking, own, opens)
  max(added.size - booking.prior.count(prior => may_have_moved(prior, own, added, opens)), 0)
}

spec fn added_runs(booking: Booking, own: [Run], opens: Moment) -> [Run] {
  own.filter(run => {
    reaches_hours(run.start, run.minutes, opens)
      and booking.prior.all(prior => prior.start != run.start)
  })
}

spec fn may_have_moved(prior: PriorRun, own: [Run], added: [Run], opens: Moment) -> Bool {
  own.all(run => run.start != prior.start)
    and (reaches_hours(prior.start, prior.minutes, opens)
      or added.any(run => run.minutes == prior.minutes))
}

// Its hours opened in the last week, and the log doesn't account for it. `opens` stands in if the
// booking doesn't say when.
pub spec fn may_have_run_unreported(
  booking: Booking,
  reports: [Run],
  opens: Moment,
  now: Moment,
) -> Bool {
  opened = booking.opens else opens
  0 <= now.micros() - opened.micros() < 7 * 1440 * calendar.minute_micros
    and unreported_minutes(booking, reports, opened) > 0
}

spec fn is_same_plan(earlier: [Booking], latest: [Booking]) -> Bool {
  earlier == latest or earlier == latest.map(booking => without_lengths(booking))
}

spec fn own_runs(booking: Booking, log: [Run]) -> [Run] {
  log.filter(run => run.zone == booking.zone and run.night == booking.night)
}

spec fn reaches_hours(start: Moment, minutes: Minutes, opens: Moment) -> Bool {
  start >= opens or start + 1m * minutes > opens
}

// Each zone that's to be watered has a booking, and there are no others.
pub spec fn books_every_minute(
  bookings: [Booking],
  schedule: Schedule,
  log: [Run],
  night: Date,
  opens: Moment,
) -> Bool {
  bookings.size == schedule.grants.count(grant => grant.minutes > 0)
    and bookings.all(booking => booking.night == night and booking.opens == opens)
    and every at, grant in schedule.grants {
      grant.minutes == 0 or any booking in bookings { is_booking_of(booking, schedule, at, log) }
    }
}

pub spec fn is_booking_of(booking: Booking, schedule: Schedule, at: Int, log: [Run]) -> Bool {
  schedule.grants.get(at) is some(grant)
    and booking.zone == grant.zone.name
    and lists_as_prior(booking, log)
    and booking.rows == booking.prior.size + schedule.cycles.count(cycle => cycle.request == at)
    and booking.minutes == booking.prior.sum(run => run.minutes) + minutes_of(schedule.cycles, at)
    and booking.lengths is some(lengths)
    and is_permutation(lengths, scheduled_lengths(schedule, at))
}

spec fn scheduled_lengths(schedule: Schedule, at: Int) -> [Int] {
  schedule.cycles.filter(cycle => cycle.request == at).map(cycle => cycle.minutes)
}

spec fn lists_as_prior(booking: Booking, log: [Run]) -> Bool {
  booking.prior
    == own_runs(booking, log).map(run => PriorRun { start: run.start, minutes: run.minutes })
}

// Whatever was in the log when a night was planned, all that's scheduled is held until it changes.
pub proof fn a_new_booking_is_held_in_full(
  booking: Booking,
  schedule: Schedule,
  at: Size,
  log: [Run],
  opens: Moment,
) {
  require is_booking_of(booking, schedule, at, log)
  claim unreported_minutes(booking, log, opens) == minutes_of(schedule.cycles, at)

  own = own_runs(booking, log)
  prove added_runs(booking, own, opens).size == 0

  lengths = booking.lengths else return
  prove lengths.sum() == scheduled_lengths(schedule, at).sum()
}

// Whichever runs the new rows in the hours stand for, and whatever their minutes, the others are
// covered.
pub proof fn what_is_held_covers_the_missing_runs(
  booking: Booking,
  log: [Run],
  opens: Moment,
  reported: [Length],
  missing: [Length],
) {
  require booking.lengths is some(scheduled) and is_permutation(reported + missing, scheduled)
  require added_runs(booking, own_runs(booking, log), opens).size <= reported.size
  claim unreported_minutes(booking, log, opens) >= missing.sum()

  lengths = booking.lengths else return
  if missing.is_empty() { return }

  // Measure each run against the shortest of those that must be held. Only they can exceed it.
  cut = reported.size
  level = lengths[cut]
  permutation_sum(reported + missing, lengths, length => max(length - level, 0))
  prove lengths[..cut].sum(length => max(length - level, 0)) == 0
  prove lengths[cut..].sum(length => max(length - level, 0))
    == lengths[cut..].sum() - level * missing.size
  prove missing.sum(length => max(length - level, 0)) >= missing.sum() - level * missing.size
  prove lengths[cut..].sum() >= missing.sum()
}

// Logging or deleting an early run after the plan changes nothing that's held.
pub proof fn an_early_run_releases_nothing(
  booking: Booking,
  above: [Run],
  early: Run,
  below: [Run],
  opens: Moment,
) {
  require early.start < opens and early.start + 1m * early.minutes <= opens
  require booking.prior.all(prior => prior.start != early.start)
  claim unreported_minutes(booking, above + [early] + below, opens)
    == unreported_minutes(booking, above + below, opens)

  with_it = own_runs(booking, above + [early] + below)
  without_it = own_runs(booking, above + below)
  prove without_it == own_runs(booking, above) + own_runs(booking, below)
  if early.zone == booking.zone and early.night == booking.night {
    prove with_it == own_runs(booking, above) + [early] + own_runs(booking, below)
    prove runs_in_hours(with_it, opens) == runs_in_hours(without_it, opens)
    added = added_runs(booking, with_it, opens)
    prove added == added_runs(booking, without_it, opens)

    count_same(
      booking.prior,
      prior => may_have_moved(prior, with_it, added, opens),
      prior => may_have_moved(prior, without_it, added, opens),
    )

    filter_same(
      booking.prior,
      prior => is_now_early(prior, with_it, opens),
      prior => is_now_early(prior, without_it, opens),
    )
  }
}
