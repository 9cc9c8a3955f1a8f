import ./samples { july, lawn, weather_header }

// Today is Monday 6 July, which takes 2 mm. `rows` are the forecasts for later days.
fn from_monday(closed: Str, rows: Str = "") -> Ahead {
  settings = `{"weekly_liters": 900, "hours": {"from": "22:00", "until": "06:00"}, `
    + `"plan_ahead": true, "closed_nights": [LIST]}`.replace("LIST", closed)
  known = weather.parse(weather_header + "2026-07-06,forecast,0,2\n" + rows, july(6))
  look(park.parse(settings), known, july(6))
}

test "missing rain is 0, and missing drying is today's and not the day before's" {
  days = from_monday("", "2026-07-07,forecast,,9\n2026-07-08,forecast,3,").days
  expect days[..3].map(day => "{day.rain} {day.drying}") == ["0.00 9.00", "3.00 2.00", "0.00 2.00"]
}

fn closed_days(closed: Str) -> Size { from_monday(closed).closed_days }

test closed_days {
  ""                                   => 0
  `"wednesday"`                        => 0
  `"monday", "tuesday"`                => 0
  `"tuesday", "thursday"`              => 1
  `"tuesday", "2026-07-08", "tuesday"` => 2
}

// The lawn will have 10 mm tomorrow morning, and Tuesday's and Wednesday's nights are closed.
fn lowest_with(rows: Str) -> Depth? {
  from_monday(`"tuesday", "wednesday"`, rows).lowest(lawn("A"), 10)
}

test lowest_with {
  ""                         => 6
  "2026-07-09,forecast,0,9"  => 6
  "2026-07-07,forecast,0,30" => 0
  "2026-07-08,forecast,30,0" => 8
  "2026-07-07,forecast,5,0"  => 10
  "2026-07-07,forecast,90,0\n2026-07-08,forecast,0,13" => 7
}

test "a zone's drying is rounded for each day" {
  shaded = Zone { ..lawn("A"), drying_percent: 50 }
  rows = "2026-07-07,forecast,0,0.01\n2026-07-08,forecast,0,0.01"
  expect from_monday(`"tuesday", "wednesday"`, rows).lowest(shaded, 10) == 9.98
}

// The lawn dries half as fast as the park.
fn net_rain_with(rows: Str) -> Depth {
  from_monday("", rows).net_rain(Zone { ..lawn("A"), drying_percent: 50 })
}

test net_rain_with {
  "2026-07-07,forecast,5,4"  => 3
  "2026-07-07,forecast,5,"   => 4
  "2026-07-07,forecast,1,4"  => 0
  "2026-07-08,forecast,50,0" => 0
}

// A day's drying takes 4 minutes to make up for, which is 40 liters.
fn reserved(young_until: Int, off_until: Int, closed: Str) -> Liters {
  zone = Zone { ..lawn("A"), young_until: july(young_until), off_until: july(off_until) }
  from_monday(closed, "2026-07-07,forecast,50,").reserve([zone], july(6), 900)
}

test reserved {
  31, 1, ""                     => 240
  9, 1, ""                      => 120
  6, 1, ""                      => 0
  31, 11, ""                    => 240
  31, 12, ""                    => 0
  31, 1, `"monday", "friday"`   => 240
  31, 1, `"saturday", "sunday"` => 160
  9, 8, `"thursday"`            => 0
}

test "each zone's reserve is rounded up once, and ends with the week" {
  fast = Zone { ..lawn("A"), mm_per_hour: 100, young_until: july(31) }
  expect from_monday("").reserve([fast, fast], july(2), 900) == 60
  expect from_monday("").reserve([fast], days_after(july(6), -6), 900) == 0
}

test "the largest reserve that the files allow takes all that's left" {
  rows = july(7).through(july(12)).map(date => "{date},forecast,0,10000").join("\n")
  greedy = Zone {
    ..lawn("A"),
    mm_per_hour: 0.01,
    liters_per_minute: 1_000_000,
    drying_percent: 1000,
    young_until: july(31),
  }

  left = Int.max_value()
  expect from_monday("", rows).reserve(List.filled(3000, greedy), july(6), left) == left
}
