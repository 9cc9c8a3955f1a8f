// Parks that the tests of several subjects start from.
import server/scenarios { main_host, run_command, write_file }
import ../main { add_row, expected_plan, set_park, set_runs, with_park }
import ../samples { Settings, between, weather_header, zones_header }

// The scene begins at 07:00 on this day in July, with nothing logged.
pub fn on_july(day: Int, zones: [Str], weather: [Str], scene: fn()) {
  with_park(() => {
    main_host().move_clock(24h * (day - 8))
    write_file("park/zones.csv", zones_header + zones.join("\n") + "\n")
    write_file("park/weather.csv", weather_header + weather.join("\n") + "\n")
    set_runs([])
    scene()
  })
}

pub const dry_monday = "2026-07-06,forecast,0,4"
pub const plain_lawn = "Lawn,25,30,60,100,,,,,2026-07-06,14"

// Monday's plan has given Lawn one run of 24 minutes, and Bank three of 8: 720 liters of 1,000.
pub fn after_monday(opening: Str, printed: Str, scene: fn()) {
  with_park(() => {
    set_park(Settings { weekly_liters: 1000, hours: between(opening, "06:00") })
    set_runs([])
    write_file(
      "park/zones.csv",
      zones_header + "Lawn,20,30,20,100,,,,,2026-07-06,12\nBank,20,30,10,100,8,30,,,2026-07-06,12",
    )
    write_file(
      "park/weather.csv",
      weather_header + "2026-07-06,forecast,0,4\n2026-07-07,forecast,0,4\n",
    )
    expect run_command("park --date 2026-07-06") == expected_plan("held/{printed}")
    scene()
  })
}

// Each zone's nozzles are its mm_per_hour and liters_per_minute.
pub fn set_nozzles(lawn: Str, bank: Str, bank_limit: Int = 8) {
  rows =
    "Lawn,20,{lawn},100,,,,,2026-07-06,12\nBank,20,{bank},100,{bank_limit},30,,,2026-07-06,13.5"
  write_file("park/zones.csv", zones_header + rows)
}

// On Monday morning, a plan was made with a mistyped flow, and again with the right one. That gave
// Lawn 24 minutes, and Bank runs of 8, 8 and 5: 690 liters of 1,000.
pub fn after_corrected_monday(scene: fn()) {
  with_park(() => {
    set_park(Settings { weekly_liters: 1000 })
    set_runs([])
    write_file(
      "park/weather.csv",
      weather_header + "2026-07-06,forecast,0,4\n2026-07-07,forecast,0,11\n2026-07-08,forecast,0,4",
    )

    main_host().move_clock(-48h)
    set_nozzles("30,200", "30,10")
    expect run_command("park --date 2026-07-06") == expected_plan("flows/mistyped-flow")
    set_nozzles("30,20", "30,10")
    expect run_command("park --date 2026-07-06") == expected_plan("flows/corrected-flow")
    main_host().move_clock(49h)
    scene()
  })
}

pub fn closed_wednesday(weekly_liters: Int) -> Settings {
  Settings { weekly_liters, closed_nights: ["2026-07-08"], plan_ahead: true }
}

// The maples reserve 480 liters.
pub fn in_a_tight_week(scene: fn()) {
  zones = [
    "Lawn,20,30,20,100,,,,,2026-07-06,10",
    "Bank,20,30,10,100,8,30,,,2026-07-06,13.5",
    "Maples,30,24,10,80,,,2026-10-01,,2026-07-06,25",
  ]
  weather = [
    "2026-07-06,forecast,0,4",
    "2026-07-07,forecast,0,5",
    "2026-07-08,forecast,0,5",
    "2026-07-09,forecast,12,2",
  ]
  on_july(6, zones, weather, scene)
}

// The bank's eleven runs take the whole night, and leave ten pauses of 37 minutes.
pub fn beside_a_long_bank(scene: fn()) {
  zones = [
    "Bank,25,12,40,100,10,37,,,2026-07-06,7",
    "Front,25,30,60,100,,,,,2026-07-06,11.5",
    "Side,25,30,60,100,,,,,2026-07-06,12",
    "Back,25,30,60,100,,,,,2026-07-06,13",
    "Verge,25,30,60,100,,,,,2026-07-06,14",
  ]
  on_july(6, zones, [dry_monday, "2026-07-07,forecast,0,4"], scene)
}

// The week starts on Sunday, when Courtyard ran for 4 minutes. Monday's plan has been followed, and
// Tuesday's has replayed both days with their measurements.
pub fn after_late_measurements(scene: fn()) {
  zones = [
    "Lawn,25,30,60,100,,,,,2026-07-05,15",
    "Bank,20,36,40,100,8,30,,,2026-07-05,13",
    "Courtyard,25,30,30,50,,,,,2026-07-05,13",
  ]
  on_july(6, zones, ["2026-07-05,forecast,6,5", "2026-07-06,forecast,0,5"], () => {
    set_park(Settings {
      weekly_liters: 6000,
      week_starts: :sunday,
      replay_days: 7,
      min_run_minutes: 10,
    })

    add_row("runs.csv", "2026-07-05 22:00,Courtyard,4")
    expect run_command("park --date 2026-07-06") == expected_plan("soil/week-from-sunday")

    main_host().move_clock(24h)
    add_row("weather.csv", "2026-07-05,measured,1.5,\n2026-07-05,forecast,9,")
    add_row("weather.csv", "2026-07-06,measured,0,4\n2026-07-07,forecast,0,5")
    add_row("runs.csv", "2026-07-06 22:00,Bank,8\n2026-07-06 22:08,Lawn,28")
    add_row("runs.csv", "2026-07-06 22:38,Bank,8\n2026-07-06 23:16,Bank,8")
    expect run_command("park --date 2026-07-07") == expected_plan("soil/measured-late")
    scene()
  })
}
