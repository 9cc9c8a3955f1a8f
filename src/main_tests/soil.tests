// How the weather and soil checks show in the plan.
import server/scenarios { main_host, run_command, write_file }
import ../main { add_row, contents, expected_plan, set_park, set_runs, with_park }
import ../samples { Settings, july }
import ./scenes { on_july }

test "a wet day needs no watering" with scenarios {
  with_park(() => {
    add_row("weather.csv", "2026-07-08,forecast,40,1")
    expect run_command("park").stdout.contains("\nNo watering tonight.\n")
  })
}

test "more rain than was forecast is added to the soil" with scenarios {
  with_park(() => {
    expect run_command("park").exit_code == 0
    add_row("weather.csv", "2026-07-07,measured,8,")
    expect run_command("park").stdout.contains("20.00      +2.00  12.87      7.37  21 min\n")
  })
}

test "checks that find two zones empty don't stop them from taking turns" with scenarios {
  zones = ["A,25,30,60,100,,,,,2026-07-06,0", "B,25,30,60,100,,,,,2026-07-06,0"]
  on_july(6, zones, [], () => {
    for date in july(6).through(july(27)) { add_row("weather.csv", "{date},forecast,0,4") }
    set_park(Settings { weekly_liters: 3000 })
    expect run_command("park --date 2026-07-06") == expected_plan("turns/first-empty-zone")

    for (day, last, next) in [(13, "A", "B"), (20, "B", "A"), (27, "A", "B")] {
      main_host().move_clock(24h * 7)
      add_row("runs.csv", "{july(day - 7)} 22:00,{last},50")
      write_file("park/zones.csv", contents("zones.csv").replace("{july(day - 7)}", "{july(day)}"))
      made = run_command("park --date {july(day)}")
      expect made.stdout.contains("\n22:00  22:50  {next} ")
      if day == 13 { expect made == expected_plan("turns/second-empty-zone") }
    }
  })
}

test "new checks keep the turns and the held water that older memory had" with scenarios {
  zones = [
    "A,20,30,10,100,,,,,2026-07-14,0",
    "B,20,30,10,100,,,,,2026-07-14,0",
    "Bank,20,30,10,100,8,30,,,2026-06-01,20",
  ]
  saved = `{"planned_on": "2026-07-13", "open_from": "2026-07-06", "settled": {`
    + `"A": {"mm": 0, "unmet": 10}, "B": {"mm": 0, "unmet": 30}, "Bank": {"mm": 18, "unmet": 0}}, `
    + `"counted": [], `
    + `"bookings": [{"night": "2026-07-13", "zone": "Bank", "rows": 3, "minutes": 24}]}`
  on_july(14, zones, [], () => {
    for date in july(6).through(july(14)) { add_row("weather.csv", "{date},forecast,0,1") }
    set_park(Settings { weekly_liters: 540, replay_days: 7 })
    set_runs(["2026-07-13 22:00,Bank,10"])
    write_file("park/soil.json", saved)
    expect run_command("park --date 2026-07-14") == expected_plan("soil/checked-after-older-memory")
  })
}
