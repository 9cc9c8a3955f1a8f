import ./samples { july, lawn, logged, weather_header }
import ./soil { Depth }

fn carried(zone: Zone, to_day: Int, runs: [Str]) -> Depth {
  rows = "2026-07-06,measured,0,4\n2026-07-07,forecast,1.5,3\n"
  known = weather.parse(weather_header + rows, july(8))
  carry(
    zone,
    Level { date: july(6), moisture: Moisture { mm: 10 } },
    july(to_day),
    known,
    logged(runs),
  ).moisture.mm
}

test "moisture is carried up to the morning, and no further" {
  runs = ["2026-07-07 01:00,A,10", "2026-07-06 22:00,B,30", "2026-07-08 22:00,A,30"]
  expect carried(lawn("A"), 6, runs) == 10
  expect carried(lawn("A"), 7, runs) == 11
  expect carried(lawn("A"), 8, runs) == 9.5
}

test "a shaded zone dries less, and gets all of the rain" {
  expect carried(Zone { ..lawn("A"), drying_percent: 50 }, 8, []) == 8
}

test "a day without weather stops the balance" { expect carried(lawn("A"), 9, []) fails _ }
