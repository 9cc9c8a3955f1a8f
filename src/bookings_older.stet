// All that's special about the bookings of older memory. The oldest have no `opens`, `prior` or
// `lengths`, and later ones lack only `lengths`.
part of bookings

// The oldest bookings include their prior runs without listing them. `counted` gives those of the
// last plan, though not the minutes that they had. A guess could release scheduled water, so none
// of a booking's minutes are put down to them.
pub fn recover_prior_runs(edit saved: List<Booking>, planned_on: Date, counted: Map<RunId, Date>) {
  claim if (old saved).all(booking => booking.opens is not none) { identical(saved, old saved) }

  for edit booking in saved {
    if booking.opens is not none or booking.night != planned_on { continue }
    booking.prior = counted
      .filter((id, night) => night == booking.night and id.zone == booking.zone)
      .map((id, _) => PriorRun { start: id.start, minutes: 0 })
  }
}

// An earlier night's booking that doesn't say when it opened goes by the present hours.
pub fn Booking.opens_by(self, hours: Hours, time_zone: TimeZone) -> Moment {
  @opens else hours.night(@night, time_zone).opens
}

// If its night is being planned again, it goes by when the new plan opens.
fn Booking.opens_or(self, new_opening: Moment) -> Moment { @opens else new_opening }

// Says if `earlier` is what an older version would have saved for the same plan as `latest`.
fn is_older_form_of(earlier: [Booking], latest: [Booking]) -> Bool {
  earlier == latest.map(booking => Booking { ..booking, lengths: none })
}

// A booking without lengths is reported once the log has all of its minutes, or a row for each run.
// Early runs count on neither side. A prior run is judged as it's logged now, unless it's gone.
fn Booking.older_hold(self, reports: [Run], opens: Moment) -> Hold? {
  // Only a run that reaches into the hours can release any of what was scheduled.
  spec in_hours = reports
    .filter(run => run.zone == @zone and run.night == @night)
    .filter(run => run.start >= opens or run.start + 1m * run.minutes > opens)
  spec rows_due = @rows - @prior.size - in_hours.size
  spec minutes_due = @minutes - @prior.sum(run => run.minutes) - in_hours.sum(run => run.minutes)
  claim if rows_due > 0 and minutes_due > 0 {
    result is some(held) and held.rows >= rows_due and held.minutes >= minutes_due
  }

  claim (result?.minutes else 0) == older_unreported_minutes(self, reports, opens)
  claim if result is some(held) { held.zone == @zone and held.night == @night }

  logged = runs_on(reports, @zone, @night)
  shown = logged.filter(run => not is_early(run.start, run.minutes, opens))
  left_out = @prior.filter(prior => {
    latest = logged.first_where(run => run.start == prior.start)?.minutes else prior.minutes
    is_early(prior.start, latest, opens)
  })

  prove logged == own_runs(self, reports)
  prove shown == in_hours
  prove shown == runs_in_hours(logged, opens)
  prove left_out == @prior.filter(prior => is_now_early(prior, logged, opens))
  prove left_out.sum(run => run.minutes) <= @prior.sum(run => run.minutes)
  rows = Int(@rows) - left_out.size - shown.size
  minutes = Int(@minutes) - left_out.sum(run => run.minutes) - shown.sum(run => run.minutes)
  if rows > 0 and minutes > 0 { Hold { night: @night, zone: @zone, rows, minutes } } else { none }
}

// The log is expected to show the scheduled runs, and the prior ones that reach into the hours.
// Whatever it lacks of their minutes is unreported, until it has as many rows.
spec fn older_unreported_minutes(booking: Booking, reports: [Run], opens: Moment) -> Int {
  own = own_runs(booking, reports)
  shown = runs_in_hours(own, opens)
  early = booking.prior.filter(prior => is_now_early(prior, own, opens))
  if shown.size >= booking.rows - early.size { return 0 }
  max(booking.minutes - early.sum(run => run.minutes) - shown.sum(run => run.minutes), 0)
}

spec fn runs_in_hours(own: [Run], opens: Moment) -> [Run] {
  own.filter(run => reaches_hours(run.start, run.minutes, opens))
}

spec fn is_now_early(prior: PriorRun, own: [Run], opens: Moment) -> Bool {
  not reaches_hours(prior.start, minutes_at(own, prior.start) else prior.minutes, opens)
}

spec fn minutes_at(own: [Run], start: Moment) -> Minutes? {
  own.first_where(run => run.start == start)?.minutes
}

// This is the booking as older memory would have it.
pub spec fn without_lengths(booking: Booking) -> Booking { Booking { ..booking, lengths: none } }
