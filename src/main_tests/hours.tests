// Changes of the permitted hours, and of the clocks.
import server/scenarios { main_host, run_command, write_file }
import ../main { contents, expected_plan, set_park, set_runs, with_park }
import ../samples { Settings, between }
import ./scenes { after_monday, dry_monday, on_july, plain_lawn }

test "a soaking pause keeps its length when the clocks go forward" with scenarios {
  with_park(() => {
    set_park(Settings { weekly_liters: 4000, hours: between("01:50", "06:00") })
    write_file(
      "park/zones.csv",
      contents("zones.csv").lines()[0] + "\nBank,20,60,10,100,8,30,,,2026-03-07,9",
    )
    write_file("park/weather.csv", "date,source,rain_mm,drying_mm\n2026-03-07,forecast,0,1")
    write_file("park/runs.csv", "start,zone,minutes")
    printed = run_command("park --date 2026-03-07").stdout
    expect printed.contains("01:50 EST  01:58 EST  Bank")
      and printed.contains("03:28 EDT  03:32 EDT  Bank")
  })
}

test "a night's runs still report it once the hours have been moved later" with scenarios {
  after_monday("22:00", "monday", () => {
    set_park(Settings { weekly_liters: 1000, hours: between("23:00", "06:00") })
    set_runs([
      "2026-07-06 14:00,Lawn,2",
      "2026-07-06 22:00,Bank,8",
      "2026-07-06 22:08,Lawn,24",
      "2026-07-06 22:38,Bank,8",
      "2026-07-06 23:16,Bank,8",
    ])
    expect run_command("park --date 2026-07-07") == expected_plan("hours/later-hours")
  })
}

// Monday's hours last until 23:00 on Tuesday, and the scene begins that morning.
fn after_daytime_monday(scene: fn()) {
  weather = [dry_monday, "2026-07-07,forecast,0,4", "2026-07-08,forecast,0,4"]
  on_july(6, [plain_lawn], weather, () => {
    set_park(Settings { weekly_liters: 2400, hours: between("05:00", "23:00") })
    expect run_command("park --date 2026-07-06") == expected_plan("hours/daytime-monday")
    main_host().move_clock(24h)
    scene()
  })
}

test "a night opens once the one before it has closed, and its run reports only itself"
    with scenarios {
  after_daytime_monday(() => {
    set_park(Settings { weekly_liters: 2400 })
    expect run_command("park --date 2026-07-07") == expected_plan("hours/opens-after-monday")

    main_host().move_clock(24h)
    set_runs(["2026-07-07 23:00,Lawn,10"])
    expect run_command("park").stdout.contains("\nUsed       600\nHeld     1,800\nTonight      0\n")
  })
}

test "if the night before leaves no time, zones are out of time" with scenarios {
  until = each("22:00", "23:00")
  after_daytime_monday(() => {
    set_park(Settings { weekly_liters: 2400, hours: between("18:00", until) })
    printed = run_command("park").stdout
    expect printed.contains("  0 of 38 min, out of time\n\nNo watering tonight.\n")
  })
}

test "a night with no runs delays the next one too, by its last saved plan" with scenarios {
  (replanned, opening) = each(("", "23:00"), (" --dry-run", "22:30"))
  on_july(6, [plain_lawn], [dry_monday, "2026-07-07,forecast,0,4"], () => {
    set_park(Settings { weekly_liters: 0, hours: between("05:00", "22:30") })
    expect run_command("park").exit_code == 0
    set_park(Settings { weekly_liters: 0, hours: between("05:00", "23:00") })
    expect run_command("park{replanned}").stdout.contains("No watering tonight.")

    main_host().move_clock(24h)
    set_park(Settings { weekly_liters: 2400 })
    expect run_command("park").stdout.contains("Tonight, between Tue {opening} and Wed 06:00\n")
  })
}
