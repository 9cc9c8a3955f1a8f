import ./samples { july, weather_header }

fn july_6(rows: [Str]) -> Day { parse(weather_header + rows.join("\n"), july(7)).on(july(6)) }

test "measured rain replaces the forecast in either order, and leaves the drying alone" {
  forecast = "2026-07-06,forecast,8,4"
  gauge = "2026-07-06,measured,0,"
  day = july_6(each([forecast, gauge], [gauge, forecast]))
  expect day.rain == Reading { mm: 0, source: :measured }
  expect day.drying == Reading { mm: 4, source: :forecast }
}

test "a later row corrects one from the same source" {
  source = each(Source.all)
  day = july_6(["2026-07-06,{source.name},8,4", "2026-07-06,{source.name},2.5,4"])
  expect day.rain == Reading { mm: 2.5, source }
}

test "missing weather isn't guessed" {
  expect july_6([]) fails Problem { message: "there's no rain_mm for 2026-07-06", .. }
  expect july_6(["2026-07-06,measured,1,"]) fails Problem {
    message: "there's no drying_mm for 2026-07-06",
    ..,
  }
}

test "an impossible row is refused" {
  row = each("2026-07-08,measured,1,1", "2026-07-06,measured,-1,1", "2026-07-06,guess,1,1", "\"")
  expect july_6([row]) fails Problem { line: some(2), .. }
}
