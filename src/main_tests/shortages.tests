// Nights with too little water or time for every zone.
import server/scenarios { run_command }
import ../main { add_row, expected_plan, set_park, with_park }
import ../samples { Settings, between }
import ./scenes { beside_a_long_bank, dry_monday, on_july }

test "a zone that gets less than it needs is shown with the reason" with scenarios {
  with_park(() => {
    set_park(Settings { weekly_liters: 4000, hours: between("22:00", "22:20") })
    add_row("zones.csv", "Broken,20,30,10,100,,,,2026-07-08,2026-07-06,0")
    printed = run_command("park").stdout
    expect printed.contains("  8 of 24 min, out of time\n") and printed.contains("  off\n")
  })
}

test "a crew that has run more than the allowance is shown by how much" with scenarios {
  with_park(() => {
    add_row("runs.csv", "2026-07-07 22:00,Front lawn,35")
    printed = run_command("park").stdout
    expect printed.contains("\nNo watering tonight.\n") and printed.ends_with("\nLeft       -60\n")
  })
}

test "the allowance is only blamed if it has too little for another minute" with scenarios {
  (weekly_liters, lacking) = each((2319, "allowance"), (2320, "time"))
  with_park(() => {
    set_park(Settings { weekly_liters, hours: between("22:00", "22:20") })
    expect run_command("park").stdout.contains("  8 of 24 min, out of {lacking}\n")
  })
}

test "lawns that fit in a slope's pauses are watered in full" with scenarios {
  shortest = each(3, 1)
  beside_a_long_bank(() => {
    set_park(Settings { weekly_liters: 100_000, min_run_minutes: shortest })
    expect run_command("park --date 2026-07-06") == expected_plan("turns/lawns-in-the-pauses")
  })
}

test "slopes take the time that those ahead of them leave, as early as they can" with scenarios {
  zones = [
    "A,20,20,40,100,8,20,,,2026-07-06,13",
    "B,20,20,40,100,8,20,,,2026-07-06,5",
    "C,20,30,40,100,10,30,,,2026-07-06,8",
  ]
  on_july(6, zones, [dry_monday], () => {
    set_park(Settings { weekly_liters: 50_000, hours: between("04:00", "06:00") })
    expect run_command("park --date 2026-07-06") == expected_plan("turns/three-slopes")
  })
}
