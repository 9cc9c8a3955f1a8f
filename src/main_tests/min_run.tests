// The shortest run that's scheduled.
import server/scenarios { main_host, run_command }
import ../main { add_row, expected_plan, set_park, set_runs }
import ../samples { Settings, between }
import ./scenes { closed_wednesday, dry_monday, in_a_tight_week, on_july }

// After a dry Monday, these want 17, 2 and 30 minutes.
const east_bank = "East bank,20,36,40,100,8,30,,,2026-07-06,13.5"
const planters = "Planters,8,60,10,50,,,2026-10-01,,2026-07-06,7.5"
const front_lawn = "Front lawn,25,30,60,100,,,,,2026-07-06,14"

test "short runs are lengthened and held in full, but logged ones count as they ran"
    with scenarios {
  zones = [
    east_bank,
    "West bank,18,36,30,100,8,20,,,2026-07-06,12.2",
    planters,
    front_lawn,
    "Courtyard,25,30,30,50,,,,,2026-07-06,20",
  ]
  on_july(6, zones, [dry_monday], () => {
    set_park(Settings { weekly_liters: 20_000, min_run_minutes: 3 })
    expect run_command("park --date 2026-07-06") == expected_plan("min_run/lengthened")

    main_host().move_clock(24h)
    add_row("weather.csv", "2026-07-06,measured,0,4\n2026-07-07,forecast,0,4")
    set_runs([
      "2026-07-06 14:00,Courtyard,1",
      "2026-07-06 22:08,West bank,8",
      "2026-07-06 22:16,Front lawn,30",
      "2026-07-06 22:54,Planters,2",
      "2026-07-06 22:57,West bank,8",
    ])
    expect run_command("park --date 2026-07-07") == expected_plan("min_run/lengthened-and-held")
  })
}

test "a night that was planned with short runs stays held as it was scheduled" with scenarios {
  unset: Int? = each(none, 1)
  on_july(6, [east_bank, planters], [dry_monday], () => {
    set_park(Settings { weekly_liters: 20_000, min_run_minutes: unset })
    expect run_command("park --date 2026-07-06") == expected_plan("min_run/unset")

    main_host().move_clock(24h)
    set_park(Settings { weekly_liters: 20_000, min_run_minutes: 8 })
    add_row("weather.csv", "2026-07-06,measured,0,4\n2026-07-07,forecast,0,2")
    expect run_command("park --date 2026-07-07") == expected_plan("min_run/set-a-day-later")
  })
}

test "a longer run may take the room for rain, but no zone that asks for nothing gets one"
    with scenarios {
  zones = [
    front_lawn,
    "Back lawn,25,30,50,100,,,,,2026-07-06,15.2",
    "Side lawn,25,30,20,100,,,,,2026-07-06,13",
    "Verge,18,30,80,100,,,,2026-07-10,2026-07-06,6",
    "Trough,2,90,5,25,,,,,2026-07-06,1.8",
  ]
  on_july(6, zones, [dry_monday, "2026-07-07,forecast,17,3"], () => {
    set_park(Settings { weekly_liters: 20_000, min_run_minutes: 4, plan_ahead: true })
    expect run_command("park --date 2026-07-06") == expected_plan("min_run/before-rain")
  })
}

test "a zone that goes short counts the extra minutes among those it wanted" with scenarios {
  on_july(6, [front_lawn, east_bank], [dry_monday], () => {
    set_park(Settings { weekly_liters: 2300, min_run_minutes: 3 })
    expect run_command("park --date 2026-07-06") == expected_plan("min_run/cut-short")
  })
}

test "a min_run_minutes that's out of range is refused" with scenarios {
  wrong = each(0, 61)
  on_july(6, [front_lawn], [dry_monday], () => {
    set_park(Settings { weekly_liters: 20_000, min_run_minutes: wrong })
    refused = run_command("park --date 2026-07-06")
    expect refused.exit_code == 1 and refused.stdout == "" and refused.stderr.contains("park.json")
  })
}

test "a slope's last run is left out if the allowance or the hours can't lengthen it"
    with scenarios {
  (weekly_liters, from, verdict) = each(
    (760, "04:41", "19 min"),
    (759, "04:41", "16 of 19 min, out of allowance"),
    (760, "04:42", "16 of 19 min, out of time"),
    (759, "04:42", "16 of 19 min, out of allowance"),
  )
  on_july(6, [east_bank], [dry_monday], () => {
    set_park(Settings { weekly_liters, hours: between(from, "06:00"), min_run_minutes: 3 })
    expect run_command("park").stdout.contains("  9.50  {verdict}\n")
  })
}

test "an established zone's run isn't lengthened into the reserve" with scenarios {
  (weekly_liters, lawn) = each(
    (59, "0 of 28 min, out of allowance"),
    (60, "0 of 28 min, rest reserved"),
    (539, "0 of 28 min, rest reserved"),
    (540, "3 of 28 min, rest reserved"),
  )
  in_a_tight_week(() => {
    set_park(Settings { ..closed_wednesday(weekly_liters), min_run_minutes: 3 })
    expect run_command("park").stdout.contains("  6.00  {lawn}\n")
  })
}

test "a slope whose limit is below min_run_minutes runs for its limit each time" with scenarios {
  on_july(6, [east_bank, planters], [dry_monday], () => {
    set_park(Settings { weekly_liters: 20_000, min_run_minutes: 9 })
    printed = run_command("park").stdout
    expect printed.contains("  9.50  24 min\n") and printed.count("  East bank        8  ") == 3
    expect printed.contains("  5.50  9 min\n")
  })
}
