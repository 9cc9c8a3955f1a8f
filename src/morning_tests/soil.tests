// The moisture, as readings come late, days are settled and the soil is checked.
import ../inputs { Files }
import ../memory { Memory }
import ../morning { plan }
import ../samples { Settings, july, zones_header }
import ../sheet { Problem }
import ./scenes { Amount, Delay, morning_of, one_lawn, reloaded, small_park }

test "rain that's forecast for today puts off the watering" {
  expect plan(one_lawn(), morning_of(6)).schedule.liters() == 240
  expect plan(one_lawn(weather: "2026-07-06,forecast,6,2"), morning_of(6)).schedule.liters() == 0
}

test "a schedule that didn't run adds nothing to the soil" {
  first = plan(one_lawn(), morning_of(6))
  expect first.schedule.liters() > 0
  expect plan(one_lawn(), morning_of(7), first.memory).standings[0].mm == 8
  expect plan(one_lawn("2026-07-06 22:00,A,6"), morning_of(7), first.memory).standings[0].mm == 11
}

test "a late measurement counts until its day is settled" {
  late = one_lawn(weather: "2026-07-06,measured,12,")
  still_open = plan(one_lawn(), morning_of(13)).memory
  expect plan(late, morning_of(14), still_open).standings[0].mm == 6

  settled = plan(one_lawn(), morning_of(14)).memory
  expect plan(late, morning_of(14), settled).standings[0].mm == 0
}

test "revised drying is shown as a correction, but today's weather isn't" {
  before = plan(one_lawn(), morning_of(7)).memory
  made =
    plan(one_lawn(weather: "2026-07-06,measured,,5\n2026-07-07,measured,9,"), morning_of(7), before)
  expect made.revisions.map(each => (each.date, each.quantity)) == [(july(6), :drying)]
  shown = made.standings[0]
  expect (shown.correction, shown.mm, shown.outlook.mm) == (-3, 5, 12)
}

test "settled rows can be deleted, even if the replay is then made longer" {
  before = plan(one_lawn("2026-07-06 22:00,A,24"), morning_of(14)).memory
  var trimmed = one_lawn(settings: Settings { ..small_park, replay_days: each(7, 30) })
  trimmed.weather = trimmed.weather.replace("2026-07-06,forecast,0,2\n", "")
  expect plan(trimmed, morning_of(15), before).standings[0].mm == 4
}

test "a run can't leave the log until its night is settled" {
  files = one_lawn("2026-07-06 22:00,A,24")
  expect plan(one_lawn(), morning_of(14), plan(files, morning_of(13)).memory) fails Problem {
    file: "runs.csv",
    ..,
  }

  expect plan(one_lawn(), morning_of(14), plan(files, morning_of(14)).memory) succeeds
}

test "a new check of the soil replaces the estimate" {
  before = plan(one_lawn(), morning_of(20)).memory
  checked = Files { ..one_lawn(), zones: zones_header + "A,20,30,10,100,,,,,2026-07-19,17" }
  expect plan(checked, morning_of(21), before).standings[0].mm == 13
}

test "a run from before a new check of the soil is neither credited nor missed" {
  var files = one_lawn("2026-07-12 22:00,A,24")
  before = plan(files, morning_of(13)).memory
  files.zones = files.zones.replace("2026-07-06,10", "2026-07-13,7")
  expect plan(files, morning_of(14), before).standings[0].mm == 5
}

test "a lowered capacity limits what was remembered" {
  before = plan(one_lawn("2026-07-06 22:00,A,24"), morning_of(14)).memory
  shallow = Files { ..one_lawn(), zones: zones_header + "A,15,30,10,100,,,,,2026-07-06,10" }
  expect plan(shallow, morning_of(14), before).standings[0].mm == 1
}

test "the mornings can't go backward" {
  before = plan(one_lawn(), morning_of(8)).memory
  expect plan(one_lawn(), morning_of(7), before) fails Problem { file: "soil.json", .. }
}

// What happens on one day, and how many mornings later each reading of it arrives.
data Story {
  forecast: Amount,
  rain: Amount,
  rain_delay: Delay,
  drying: Amount,
  minutes: Amount,
  run_delay: Delay,
  is_skipped: Bool,  // Nobody runs the command on this morning.
}

test "three weeks of late readings agree with working it all out afresh" (stories: [Story; 21]) {
  var before: Memory? = none
  for today, current in stories {
    if current.is_skipped { continue }

    // The model counts in half millimeters, and day 0 is a Monday.
    var files = one_lawn(), halves = 20, used = 0
    for day, story in stories[..today] {
      date = july(6 + day)
      var rain = story.forecast, minutes = 0
      if day + story.rain_delay <= today {
        files.weather.add("{date},measured,{story.rain},\n")
        rain = story.rain
      }

      if day + story.run_delay <= today {
        files.runs.add("{july(7 + day)} 01:00,A,{story.minutes}\n")
        minutes = story.minutes
      }

      files.weather.add("{date},forecast,{story.forecast},{story.drying}\n")
      halves = min(max(halves + 2 * (rain - story.drying), 0) + minutes, 40)
      if day / 7 == today / 7 { used += 10 * minutes }
    }

    made = plan(files, morning_of(6 + today), before)
    expect made.standings[0].mm.units == 50 * halves
    expect made.allowance.used == used
    expect made.schedule.liters() <= max(500 - used, 0)
    before = reloaded(made)
  }
}
