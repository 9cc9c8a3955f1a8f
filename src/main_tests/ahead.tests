// Closed nights, and planning ahead.
import server/scenarios { main_host, run_command }
import ../main { add_row, expected_plan, set_park, set_runs, with_park }
import ../samples { Settings, between, july }
import ./scenes { closed_wednesday, in_a_tight_week, on_july }

const long_weekend: List<Text> = ["saturday", "sunday", "2026-07-13"]

fn on_friday(scene: fn()) {
  zones = [
    "Lawn,20,30,20,100,,,,,2026-07-10,20",
    "Bank,20,30,10,100,8,30,,,2026-07-10,17",
    "Maples,30,24,10,80,,,2026-10-01,,2026-07-10,30",
    "Courtyard,25,30,30,50,,,,,2026-07-10,21.5",
  ]
  weather = [
    "2026-07-10,forecast,0,3",
    "2026-07-11,forecast,0,6",
    "2026-07-12,forecast,0,",
    "2026-07-13,forecast,20,1",
  ]
  on_july(10, zones, weather, scene)
}

test "closing later nights doesn't change tonight's plan by itself" with scenarios {
  on_friday(() => {
    set_park(Settings { weekly_liters: 5000, closed_nights: long_weekend })
    expect run_command("park --date 2026-07-10 --dry-run") == expected_plan("ahead/friday")
  })
}

test "a closed night goes by its plan's date, and schedules nothing" with scenarios {
  settings = Settings { weekly_liters: 4000, hours: between(each("22:00", "02:00"), "06:00") }
  with_park(() => {
    add_row("zones.csv", "Broken,20,30,10,100,,,,2026-07-08,2026-07-06,0")
    set_park(Settings { ..settings, closed_nights: ["thursday", "2026-07-09"] })
    expect run_command("park").stdout.contains("\nTonight, between ")

    set_park(Settings { ..settings, closed_nights: [each("wednesday", "2026-07-08")] })
    printed = run_command("park").stdout
    expect printed.count("  closed\n") == 5 and printed.count("  off\n") == 1
    expect printed.contains("\n\nNo watering tonight: the night is closed.\n\n")
    expect printed.contains("\nTonight      0\n")

    main_host().move_clock(24h)
    add_row("weather.csv", "2026-07-09,forecast,0,5")
    expect run_command("park").stdout.contains("\nHeld         0\n")
  })
}

test "a date that doesn't exist can't be closed" with scenarios {
  with_park(() => {
    set_park(Settings { weekly_liters: 1000, closed_nights: ["tuesday", "2026-02-30"] })
    refused = run_command("park --date 2026-07-06")
    expect refused.exit_code == 1 and refused.stdout == "" and refused.stderr.contains("park.json")
  })
}

test "planning ahead waters the zones that wouldn't last through the closed nights" with scenarios {
  on_friday(() => {
    set_park(Settings { weekly_liters: 5000, closed_nights: long_weekend, plan_ahead: true })
    expect run_command("park --date 2026-07-10") == expected_plan("ahead/before-the-weekend")
  })
}

test "six closed nights at most are looked through, by today's mark" with scenarios {
  zones = [
    "Lawn,20,30,20,100,,,,,2026-07-12,17",
    "Bank,20,30,10,100,8,30,,,2026-07-12,16.5",
    "Maples,30,24,10,80,,,2026-07-12,,2026-07-12,30",
  ]
  on_july(12, zones, ["2026-07-12,forecast,0,1", "2026-07-19,forecast,0,9"], () => {
    dates = july(13).through(july(22)).map(date => "{date}")
    set_park(Settings { weekly_liters: 5000, closed_nights: dates, plan_ahead: true })
    expect run_command("park --date 2026-07-12") == expected_plan("ahead/ten-closed-nights")
  })
}

test "established zones leave room for tomorrow's rain" with scenarios {
  zones = [
    "Lawn,20,30,20,100,,,,,2026-07-12,13",
    "Bank,20,30,10,100,8,30,,,2026-07-12,7",
    "Maples,30,24,10,80,,,2026-10-01,,2026-07-12,24",
  ]
  on_july(12, zones, ["2026-07-12,forecast,0,4", "2026-07-13,forecast,15,3"], () => {
    set_park(Settings { weekly_liters: 5000, plan_ahead: true })
    expect run_command("park --date 2026-07-12") == expected_plan("ahead/before-a-storm")
  })
}

test "water is reserved for young plantings, even on a closed night" with scenarios {
  in_a_tight_week(() => {
    set_park(closed_wednesday(1100))
    expect run_command("park --date 2026-07-06") == expected_plan("ahead/tight-week")

    main_host().move_clock(51h)
    set_runs(["2026-07-06 22:00,Lawn,24", "2026-07-08 09:00,Bank,2"])
    expect run_command("park --date 2026-07-08") == expected_plan("ahead/closed-wednesday")
  })
}

test "the reserve is blamed after the allowance, and before the time" with scenarios {
  (weekly_liters, lawn, maples) = each(
    (19, "0 of 28 min, out of allowance", "1 of 20 min, out of allowance"),
    (20, "0 of 28 min, rest reserved", "2 of 20 min, out of allowance"),
    (200, "0 of 28 min, rest reserved", "10 of 20 min, out of time"),
    (699, "10 of 28 min, rest reserved", "0 of 20 min, out of time"),
    (700, "10 of 28 min, out of time", "0 of 20 min, out of time"),
  )
  in_a_tight_week(() => {
    set_park(Settings { ..closed_wednesday(weekly_liters), hours: between("05:50", "06:00") })
    printed = run_command("park").stdout
    expect printed.contains("  6.00  {lawn}\n") and printed.contains("  21.80  {maples}\n")
    expect printed.contains("Reserved") == (weekly_liters != 20)
  })
}

test "a zone reserves through its last open night as a young one that's not off" with scenarios {
  zones = [
    "Lawn,20,30,20,100,,,,,2026-07-07,8",
    "Bank,20,30,10,100,8,30,,,2026-07-07,20",
    "Maples,30,24,10,80,,,2026-07-09,,2026-07-07,30",
    "Hedge,25,35,7,100,,,2026-10-01,2026-07-08,2026-07-07,10",
    "Sod,25,30,50,100,,,2026-10-01,2026-07-11,2026-07-07,10",
  ]
  on_july(7, zones, ["2026-07-07,forecast,0,5"], () => {
    set_park(Settings {
      weekly_liters: 900,
      hours: between("02:00", "06:00"),
      plan_ahead: true,
      closed_nights: ["sunday"],
    })

    expect run_command("park --date 2026-07-07") == expected_plan("ahead/off-and-young")
  })
}
