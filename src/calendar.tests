import ./samples { hours, july, new_york }

fn night_in_new_york(date: Str, from: Str, until: Str) -> Text {
  night = hours(from, until).night(Date.parse(date) else panic("that's not a date"), new_york())
  "{new_york().format("%d %H:%M %Z", night.opens)} for {night.minutes}"
}

test night_in_new_york {
  "2026-07-06", "22:00", "06:00" => "06 22:00 EDT for 480"
  "2026-07-06", "18:00", "23:00" => "06 18:00 EDT for 300"
  "2026-07-06", "20:00", "00:00" => "06 20:00 EDT for 240"
  "2026-07-06", "00:00", "05:00" => "07 00:00 EDT for 300"
  "2026-03-07", "22:00", "06:00" => "07 22:00 EST for 420"
  "2026-10-31", "22:00", "06:00" => "31 22:00 EDT for 540"
  "2026-10-31", "22:00", "01:30" => "31 22:00 EDT for 210"
  "2026-10-31", "01:30", "03:00" => "01 01:30 EST for 90"
  "2026-03-07", "02:10", "02:50" => "08 03:10 EDT for 0"
}

// The hours are 00:30 to 00:15 of the next day, and the night before closed at `until`.
fn night_after(date: Str, until: Str) -> Text {
  today = Date.parse(date) else panic("that's not a date")
  night = hours("00:30", "00:15").night(today, new_york(), hours("22:00", until))
  "{new_york().format("%d %H:%M %Z", night.opens)} for {night.minutes}"
}

test night_after {
  "2026-07-06", "23:00" => "06 00:30 EDT for 1425"
  "2026-07-06", "00:30" => "06 00:30 EDT for 1425"
  "2026-07-06", "06:00" => "06 06:00 EDT for 1095"
  "2026-11-01", "01:30" => "01 01:30 EST for 1365"
  "2026-03-08", "02:30" => "08 03:30 EDT for 1245"
}

test "every minute of a night is permitted by the clock, and counts under that night" {
  times = ["00:00", "01:00", "01:30", "02:00", "02:30", "03:00", "11:59", "12:00", "22:00"]
  time_zone = new_york()
  date = Date.parse(each("2026-03-07", "2026-03-08", "2026-07-06", "2026-10-31", "2026-11-01"))
    else panic("that's not a date")
  for from in times {
    for until in times.filter(other => other != from) {
      permitted = hours(from, until)
      night = permitted.night(date, time_zone)
      for minute in 0..night.minutes {
        local = time_zone.to_local(night.opens + 1m * minute)
        has_opened = local.time >= permitted.from
        has_closed = local.time >= permitted.until
        expect if from < until {
          has_opened and not has_closed
        } else {
          has_opened or not has_closed
        }

        expect permitted.night_of(local) == date
      }
    }
  }
}

test "a week starts on the chosen day" {
  expect week_start(july(each(6..=12)), :monday) == july(6)
  expect week_start(july(each(12..=18)), :sunday) == july(12)
}

test "a night ends as soon as a change of the clocks takes them out of the hours" {
  // At 22:30 these clocks jump to 07:30, and an hour later they go back to 23:30.
  opens = july(6).start_of_day() + 22h
  usual = zone.Offset { seconds: 0, name: "A" }
  ahead = zone.Offset { seconds: 9 * 3600, name: "B" }
  erratic = zone.Zone.from_changes(usual, [(opens + 30m, ahead), (opens + 90m, usual)])
  expect hours("22:00", "06:00").night(july(6), erratic) == Night { opens, minutes: 30 }
}
