// The permitted hours and the allowance's week. A night is named by the date of its evening.
part calendar_rules

import json { Json }
import time { Date, TimeOfDay }
import zone { LocalTime }

pub type TimeZone = zone.Zone

pub type Weekday = monday | tuesday | wednesday | thursday | friday | saturday | sunday
pub Weekday is Json

// A date with room around it for a replay and a night.
pub type Today = Date where 2 <= it.year <= 9998, "must be in the years 2 to 9998"

const days_in_a_week = 7

pub fn days_after(date: Date, days: Int) -> Date {
  claim time.epoch_day(result) == time.epoch_day(date) + days

  date.plus_days(days) else panic("today is far from the ends of the calendar")
}

pub fn week_start(today: Date, first: Weekday) -> Date {
  claim 0 <= time.days_between(result, today) <= 6 and result.weekday() == Int(first) + 1

  days_after(today, -(today.weekday() - 1 - Int(first)).floor_mod(days_in_a_week))
}

// The week's first day may be changed, so this goes by no particular one.
pub fn could_share_a_week(earlier: Date, later: Date) -> Bool {
  time.days_between(earlier, later) < days_in_a_week
}

// When watering is permitted, by the local clock.
pub data Hours { from: TimeOfDay, until: TimeOfDay }
  where from != until, "from and until can't be the same",
    is_whole_minute(from) and is_whole_minute(until), "must be whole minutes"

pub Hours is Json

fn is_whole_minute(clock: TimeOfDay) -> Bool { clock.second == 0 and clock.ms == 0 }

// Hours such as 02:00 to 06:00 are the end of the night that began the evening before.
fn Hours.opens_next_day(self) -> Bool { @from < @until and @from.hour < 12 }

fn Hours.closes_next_day(self) -> Bool { @until < @from or @opens_next_day() }

// Returns the night that a run counts under. One in the daytime goes with the night after it.
pub fn Hours.night_of(self, start: LocalTime) -> Date? {
  if @closes_next_day() and start.time < @until { start.date.plus_days(-1) } else { start.date }
}

// One night's permitted time. Its minutes are real ones, even if the clocks change.
pub data Night { opens: Moment, minutes: Size }

// If a change of the clocks skips or repeats either end, this takes the shorter night. It opens no
// earlier than `last_night`'s hours close, since until then a run would count under that night.
pub fn Hours.night(self, date: Date, time_zone: TimeZone, last_night: Hours? = none) -> Night {
  claim every moment: Moment {
    if result.includes(moment) {
      @permit(moment, date, time_zone)
        and (if last_night is some(earlier) { earlier.have_closed_by(moment, date, time_zone) })
    }
  }

  claim @are_used_in_full(result, date, time_zone, last_night)

  tomorrow = days_after(date, 1)
  opening = @opening(date, last_night)
  closing = LocalTime { date: if @closes_next_day() { tomorrow } else { date }, time: @until }
  opens = match time_zone.to_moment(opening) {
    :unique(moment) | :ambiguous(_, moment) | :skipped(_, moment) => moment
  }

  closes = match time_zone.to_moment(closing) {
    :unique(moment) | :ambiguous(moment, _) | :skipped(moment, _) => moment
  }

  prove closing.date.at(closing.time).micros() == @opening_micros(date) + @length() * minute_micros
  spec minutes = @length() - @delay(last_night)
  prove every start: Moment {
    if 0 < date.year < 9998
        and minutes > 0
        and @run_steadily_from(start, date, time_zone, last_night) {
      opens == start
        and closes == start + 1m * minutes
        and reaches_steadily(start, opening, closing, time_zone)
    }
  } by {
    prove 0 < tomorrow.year < 9999
    prove time_zone.shows(start + 1m * minutes, closing)
  }

  ends = min(closes, first_outside(opens, opening, closing, time_zone))
  Night { opens, minutes: if ends > opens { (ends - opens).seconds() / 60 } else { 0 } }
}

fn Hours.opening(self, date: Date, last_night: Hours?) -> LocalTime {
  claim result.date.at(result.time).micros()
    == @opening_micros(date) + @delay(last_night) * minute_micros
  claim result.date == date or result.date == days_after(date, 1)

  if @opens_next_day() { return LocalTime { date: days_after(date, 1), time: @from } }
  if last_night is some(earlier) and earlier.closes_next_day() and earlier.until > @from {
    return LocalTime { date, time: earlier.until }
  }

  LocalTime { date, time: @from }
}

// Follows the clocks from `start`, through each of their changes, until they reach `closing` or
// jump out of the hours.
fn first_outside(
  start: Moment,
  opening: LocalTime,
  closing: LocalTime,
  time_zone: TimeZone,
) -> Moment {
  claim stays_between(start, result, opening, closing, time_zone)
  claim if reaches_steadily(start, opening, closing, time_zone) {
    result.micros() - start.micros() == span(opening, closing)
  }

  var since = start
  loop {
    // The clocks have been inside the hours up to their latest change.
    invariant stays_between(start, since, opening, closing, time_zone)
    invariant start <= since
    invariant if reaches_steadily(start, opening, closing, time_zone) {
      since.micros() - start.micros() < span(opening, closing)
    }

    shown = since + 1s * time_zone.offset_at(since).seconds
    left = closing.date.at(closing.time) - shown
    if shown < opening.date.at(opening.time) or left <= 0s { return since }
    change = time_zone.next_change(since) else return since + left
    if since + left <= change { return since + left }
    since = change
  }
}
