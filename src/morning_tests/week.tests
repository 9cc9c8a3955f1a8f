// Which nights count toward the week's allowance.
import ../memory { Memory }
import ../morning { plan }
import ../samples { Settings, july }
import ./scenes { morning_of, one_lawn, small_park }

test "what has run this week comes off the allowance" {
  expect plan(one_lawn("2026-07-06 22:00,A,47"), morning_of(12)).schedule.liters() == 30
  expect plan(one_lawn("2026-07-06 22:00,A,60"), morning_of(12)).schedule.liters() == 0
}

test "Sunday night is paid for by the week that's ending" {
  expect plan(one_lawn("2026-07-13 01:00,A,9\n2026-07-13 07:00,A,2"), morning_of(13)).allowance.used
    == 20
}

test "a week with no sprinkler reports still keeps to the allowance" {
  var before: Memory? = none, liters = List<Int>()
  for day in 6..=13 {
    made = plan(one_lawn(), morning_of(day), before)
    liters.push(made.schedule.liters())
    before = made.memory
  }

  expect liters == [240, 260, 0, 0, 0, 0, 0, 400]
}

test "moving the start of the week keeps every unreported night in it held" {
  tuesday = plan(one_lawn(), morning_of(7))
  monday = plan(one_lawn(), morning_of(13), tuesday.memory)
  expect (tuesday.schedule.liters(), monday.allowance.held) == (280, 0)

  moved = one_lawn(settings: Settings { ..small_park, week_starts: :tuesday })
  expect plan(moved, morning_of(13), monday.memory).allowance.held == 280
  expect plan(moved, morning_of(14), monday.memory).memory.bookings.map(booking => booking.night)
    == [july(13), july(14)]
}
