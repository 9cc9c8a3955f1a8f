import ./samples { july, new_york, runs_header, weather_header, zones_header }

// One lawn, which has 10 mm of its 20 on 6 July. Each day is forecast to be dry, and to take 2 mm.
fn one_lawn(runs: Str = "", weather: Str = "") -> Files {
  forecasts = july(1).through(july(31)).map(date => "{date},forecast,0,2\n").join("")
  Files {
    park: `{"weekly_liters": 500, "hours": {"from": "22:00", "until": "06:00"}, "replay_days": 7}`,
    zones: zones_header + "A,20,30,10,100,,,,,2026-07-06,10\n",
    weather: weather_header + forecasts + weather,
    runs: runs_header + runs,
  }
}

fn morning_of(day: Int) -> When {
  When { today: july(day), now: new_york().start_of_day(july(day)) + 8h, time_zone: new_york() }
}

test "rain that's forecast for today puts off the watering" {
  expect plan(one_lawn(), morning_of(6)).schedule.liters() == 240
  expect plan(one_lawn(weather: "2026-07-06,forecast,6,2"), morning_of(6)).schedule.liters() == 0
}

test "what has run this week comes off the allowance" {
  expect plan(one_lawn("2026-07-06 22:00,A,47"), morning_of(12)).schedule.liters() == 30
  expect plan(one_lawn("2026-07-06 22:00,A,60"), morning_of(12)).schedule.liters() == 0
}

test "Sunday night is paid for by the week that's ending" {
  expect plan(one_lawn("2026-07-13 01:00,A,9\n2026-07-13 07:00,A,2"), morning_of(13)).allowance.used
    == 20
}
