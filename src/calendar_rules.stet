// The terms that the calendar's claims use.
part of calendar

pub const minute_micros = 60_000_000

// What the local clock and calendar show, in microseconds from the start of 1970.
spec fn shown_micros(moment: Moment, time_zone: TimeZone) -> Int {
  moment.micros() + 1_000_000 * time_zone.offset_at(moment).seconds
}

spec fn stays_between(
  start: Moment,
  end: Moment,
  opening: LocalTime,
  closing: LocalTime,
  time_zone: TimeZone,
) -> Bool {
  every moment: Moment {
    if start <= moment < end {
      opening.date.at(opening.time).micros()
        <= shown_micros(moment, time_zone)
        < closing.date.at(closing.time).micros()
    }
  }
}

pub spec fn Night.includes(self, moment: Moment) -> Bool {
  0 <= moment.micros() - @opens.micros() < @minutes * minute_micros
}

// The local clock is inside the hours, and it's the night of this date.
pub spec fn Hours.permit(self, moment: Moment, date: Date, time_zone: TimeZone) -> Bool {
  0 <= shown_micros(moment, time_zone) - @opening_micros(date) < @length() * minute_micros
}

// By the local clock, the night before this date's is over.
pub spec fn Hours.have_closed_by(self, moment: Moment, date: Date, time_zone: TimeZone) -> Bool {
  shown_micros(moment, time_zone) >= @opening_micros(date) + (@length() - 1440) * minute_micros
}

spec fn Hours.opening_micros(self, date: Date) -> Int {
  (1440 * time.epoch_day(date) + @opening_minute()) * minute_micros
}

// This counts from the start of the night's date.
spec fn Hours.opening_minute(self) -> Int {
  from = minute_of_day(@from)
  if from < min(minute_of_day(@until), 720) { 1440 + from } else { from }
}

// How many minutes after these hours open the last night's close, if they do.
spec fn Hours.delay(self, last_night: Hours?) -> Int {
  earlier = last_night else return 0
  max(earlier.opening_minute() + earlier.length() - 1440 - @opening_minute(), 0)
}

spec fn Hours.length(self) -> Int {
  minutes = minute_of_day(@until) - minute_of_day(@from)
  if minutes < 0 { minutes + 1440 } else { minutes }
}

spec fn minute_of_day(clock: TimeOfDay) -> Int { 60 * clock.hour + clock.minute }

// The night is all of the hours that the last night leaves, if the clocks show them just once and
// don't change during them.
pub spec fn Hours.are_used_in_full(
  self,
  night: Night,
  date: Date,
  time_zone: TimeZone,
  last_night: Hours?,
) -> Bool {
  minutes = @length() - @delay(last_night)
  every start: Moment {
    if 0 < date.year < 9998
        and minutes > 0
        and @run_steadily_from(start, date, time_zone, last_night) {
      night.opens == start and night.minutes == minutes
    }
  }
}

spec fn Hours.run_steadily_from(
  self,
  start: Moment,
  date: Date,
  time_zone: TimeZone,
  last_night: Hours?,
) -> Bool {
  length = (@length() - @delay(last_night)) * minute_micros
  every moment: Moment {
    elapsed = moment.micros() - start.micros()
    shown =
      shown_micros(moment, time_zone) - @opening_micros(date) - @delay(last_night) * minute_micros
    if 0 <= elapsed <= length or 0 <= shown <= length { shown == elapsed }
  }
}

spec fn span(opening: LocalTime, closing: LocalTime) -> Int {
  closing.date.at(closing.time).micros() - opening.date.at(opening.time).micros()
}

spec fn reaches_steadily(
  start: Moment,
  opening: LocalTime,
  closing: LocalTime,
  time_zone: TimeZone,
) -> Bool {
  span(opening, closing) > 0 and every moment: Moment {
    elapsed = moment.micros() - start.micros()
    if 0 <= elapsed <= span(opening, closing) {
      shown_micros(moment, time_zone) == opening.date.at(opening.time).micros() + elapsed
    }
  }
}
