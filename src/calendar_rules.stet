// The terms that the calendar's claims use.
part of calendar

pub const minute_micros = 60_000_000

// What the local clock and calendar show, in microseconds from the start of 1970.
spec fn shown_micros(moment: Moment, time_zone: TimeZone) -> Int {
  moment.micros() + 1_000_000 * time_zone.offset_at(moment).seconds
}

spec fn stays_between(
  start: Moment,
  end: Moment,
  opening: LocalTime,
  closing: LocalTime,
  time_zone: TimeZone,
) -> Bool {
  every moment: Moment {
    if start <= moment < end {
      opening.date.at(opening.time).micros()
        <= shown_micros(moment, time_zone)
        < closing.date.at(closing.time).micros()
    }
  }
}

pub spec fn Night.includes(self, moment: Moment) -> Bool {
  0 <= moment.micros() - @opens.micros() < @minutes * minute_micros
}

// The local clock is inside the hours, and it's the night of this date.
pub spec fn Hours.permit(self, moment: Moment, date: Date, time_zone: TimeZone) -> Bool {
  0 <= shown_micros(moment, time_zone) - @opening_micros(date) < @length() * minute_micros
}

// By the local clock, the night of this date is over.
pub spec fn Hours.have_closed(self, moment: Moment, date: Date, time_zone: TimeZone) -> Bool {
  shown_micros(moment, time_zone) >= @opening_micros(date) + @length() * minute_micros
}

spec fn Hours.opening_micros(self, date: Date) -> Int {
  from = minute_of_day(@from)
  day = time.epoch_day(date) + if from < min(minute_of_day(@until), 720) { 1 } else { 0 }
  (1440 * day + from) * minute_micros
}

spec fn Hours.length(self) -> Int {
  minutes = minute_of_day(@until) - minute_of_day(@from)
  if minutes < 0 { minutes + 1440 } else { minutes }
}

spec fn minute_of_day(clock: TimeOfDay) -> Int { 60 * clock.hour + clock.minute }

// The night is all of the hours, if the clocks show them just once and don't change during them.
pub spec fn Hours.are_used_in_full(self, night: Night, date: Date, time_zone: TimeZone) -> Bool {
  every start: Moment {
    if 0 < date.year < 9998 and @run_steadily_from(start, date, time_zone) {
      night.opens == start and night.minutes == @length()
    }
  }
}

spec fn Hours.run_steadily_from(self, start: Moment, date: Date, time_zone: TimeZone) -> Bool {
  every moment: Moment {
    elapsed = moment.micros() - start.micros()
    shown = shown_micros(moment, time_zone) - @opening_micros(date)
    if 0 <= elapsed <= @length() * minute_micros or 0 <= shown <= @length() * minute_micros {
      shown == elapsed
    }
  }
}

spec fn span(opening: LocalTime, closing: LocalTime) -> Int {
  closing.date.at(closing.time).micros() - opening.date.at(opening.time).micros()
}

spec fn reaches_steadily(
  start: Moment,
  opening: LocalTime,
  closing: LocalTime,
  time_zone: TimeZone,
) -> Bool {
  span(opening, closing) > 0 and every moment: Moment {
    elapsed = moment.micros() - start.micros()
    if 0 <= elapsed <= span(opening, closing) {
      shown_micros(moment, time_zone) == opening.date.at(opening.time).micros() + elapsed
    }
  }
}
