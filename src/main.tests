// These tests run the real main on a simulated machine, which has the example park in park/.
import time
import server/scenarios {
  CommandResult, check_all_or_nothing, check_concurrent, main_host, read_file, run_command,
  start_command, write_file,
}
import ./samples { Settings, between, july, runs_header, weather_header, zones_header }

const example_park: [u8] = embed "../example/park.json"
const example_zones: [u8] = embed "../example/zones.csv"
const example_weather: [u8] = embed "../example/weather.csv"
const example_runs: [u8] = embed "../example/runs.csv"
const example_plan: [u8] = embed "../test/example.out"
const corrected_plan: [u8] = embed "../test/corrected.out"
const expected_plans = embed "../test/plans/"

// The scene begins at 07:00 on Wednesday 8 July 2026, in New York.
fn with_park(scene: fn()) {
  files: [(Str, [u8])] = [
    ("park/park.json", example_park),
    ("park/zones.csv", example_zones),
    ("park/weather.csv", example_weather),
    ("park/runs.csv", example_runs),
  ]
  scenarios.run(
    main,
    autostart: false,
    settings: ["TZ=EST5EDT,M3.2.0,M11.1.0"],
    files: files,
    () => {
      start = time.parse("2026-07-08T07:00:00-04:00") else panic("that's not a time")
      main_host().move_clock(start - Clock.now())
      scene()
    },
  )
}

fn contents(name: Str) -> Text { read_file("park/{name}") else panic("that file isn't there") }

fn add_row(name: Str, row: Str) { write_file("park/{name}", "{contents(name)}{row}\n") }

// A command that succeeds, and prints this file of test/plans/.
fn expected_plan(name: Str) -> CommandResult {
  found =
    expected_plans.first_where(each => each.0 == "{name}.out") else panic("there's no such plan")
  CommandResult { stdout: found.1.utf8_lossy() }
}

test "the example park's plan" with scenarios {
  with_park(() => {
    expect run_command("park") == CommandResult { stdout: example_plan.utf8_lossy() }
  })
}

test "a zone that gets less than it needs is shown with the reason" with scenarios {
  with_park(() => {
    set_park(Settings { weekly_liters: 4000, hours: between("22:00", "22:20") })
    add_row("zones.csv", "Broken,20,30,10,100,,,,2026-07-08,2026-07-06,0")
    printed = run_command("park").stdout
    expect printed.contains("  8 of 24 min, out of time\n") and printed.contains("  off\n")
  })
}

test "a wet day needs no watering" with scenarios {
  with_park(() => {
    add_row("weather.csv", "2026-07-08,forecast,40,1")
    expect run_command("park").stdout.contains("\nNo watering tonight.\n")
  })
}

test "a soaking pause keeps its length when the clocks go forward" with scenarios {
  with_park(() => {
    set_park(Settings { weekly_liters: 4000, hours: between("01:50", "06:00") })
    write_file(
      "park/zones.csv",
      contents("zones.csv").lines()[0] + "\nBank,20,60,10,100,8,30,,,2026-03-07,9",
    )
    write_file("park/weather.csv", "date,source,rain_mm,drying_mm\n2026-03-07,forecast,0,1")
    write_file("park/runs.csv", "start,zone,minutes")
    printed = run_command("park --date 2026-03-07").stdout
    expect printed.contains("01:50 EST  01:58 EST  Bank")
      and printed.contains("03:28 EDT  03:32 EDT  Bank")
  })
}

test "each kind of failure has its exit code" with scenarios {
  with_park(() => {
    expect run_command("").exit_code == 2
    expect run_command("elsewhere").exit_code == 2
    expect run_command("park --date 9999-12-31").exit_code == 2
    expect run_command("TZ=Nowhere/Land park").exit_code == 2

    process = start_command("park")
    process.close_output()
    expect process.wait_for_exit(1m) == 3

    add_row("runs.csv", "2026-07-07 22:00,Back lawn,5")
    expect run_command("park") == CommandResult {
      exit_code: 1,
      stderr: "soilwater: runs.csv, line 4: there's no zone Back lawn\n",
    }
  })
}

test "running twice in a morning changes nothing" with scenarios {
  with_park(() => {
    first = run_command("park")
    saved = contents("soil.json")
    expect run_command("park") == first
    expect contents("soil.json") == saved
  })
}

test "a dry run saves nothing, and is the only way to look ahead" with scenarios {
  with_park(() => {
    add_row("weather.csv", "2026-07-09,forecast,0,5")
    expect run_command("park --dry-run").stdout.bytes == example_plan
    expect run_command("park --date 2026-07-09 --dry-run").exit_code == 0
    expect run_command("park --date 2026-07-09").exit_code == 1
    expect read_file("park/soil.json") is none
  })
}

test "a damaged memory is reported and left alone" with scenarios {
  with_park(() => {
    write_file("park/soil.json", "[")
    refused = run_command("park")
    expect refused.exit_code == 1 and refused.stderr.contains("soil.json: it's damaged")
    expect contents("soil.json") == "["
  })
}

test "an impossible amount in the memory is reported as damage" with scenarios {
  kept = each(
    `"settled": {"East bank": MOISTURE}`,
    `"histories": {"East bank": {"from": "2026-07-01", "moisture": MOISTURE}}`,
  )
  with_park(() => {
    saved = `{"planned_on": "2026-07-07", "open_from": "2026-07-07", `
      + kept.replace("MOISTURE", `{"mm": 0, "unmet": 92233720368547758.07}`)
      + "}"
    write_file("park/soil.json", saved)
    refused = run_command("park")
    expect refused.exit_code == 1 and refused.stderr.contains("soil.json: it's damaged")
  })
}

test "whatever fails, the memory is the old one or the new one" with scenarios {
  with_park(() => {
    expect run_command("park --date 2026-07-07").exit_code == 0
    check_all_or_nothing("park --date 2026-07-08")
  })
}

test "two commands at once act as if one ran after the other" with scenarios {
  other = each("park", "park --date 2026-07-07", "park --dry-run")
  with_park(() => check_concurrent("park", other))
}

test "an overwritten log doesn't give the week's water back" with scenarios {
  with_park(() => {
    expect run_command("park").exit_code == 0
    write_file("park/runs.csv", "start,zone,minutes\n")
    refused = run_command("park")
    expect refused.exit_code == 1 and refused.stdout == ""
    expect refused.stderr.contains("the run of Front lawn at 2026-07-06 22:00 is gone")

    expect run_command("park --dry-run") == refused
    expect run_command("park --dry-run --forget-runs").stdout.contains("\nUsed         0\n")
    expect run_command("park") == refused

    expect run_command("park --forget-runs").stdout.contains("\nUsed         0\n")
    expect run_command("park").exit_code == 0
  })
}

test "the next morning lists the runs that haven't been reported" with scenarios {
  with_park(() => {
    expect run_command("park").exit_code == 0
    main_host().move_clock(24h)
    add_row("weather.csv", "2026-07-09,forecast,0,5")
    add_row("runs.csv", "2026-07-08 22:00,East bank,8")
    printed = run_command("park").stdout
    expect printed.contains("\nHeld     1,720\n")
    expect printed.contains("\n2026-07-08  East bank         2       16\n")
  })
}

test "rain that was forecast and never fell is taken back out of the soil" with scenarios {
  with_park(() => {
    expect run_command("park").exit_code == 0
    add_row("weather.csv", "2026-07-07,measured,0.5,")
    expect run_command("park") == CommandResult { stdout: corrected_plan.utf8_lossy() }
  })
}

fn set_park(settings: Settings) { write_file("park/park.json", settings.file_text()) }

fn set_runs(rows: [Str]) { write_file("park/runs.csv", runs_header + rows.join("\n")) }

// Monday's plan has given Lawn one run of 24 minutes, and Bank three of 8: 720 liters of 1,000.
fn after_monday(opening: Str, printed: Str, scene: fn()) {
  with_park(() => {
    set_park(Settings { weekly_liters: 1000, hours: between(opening, "06:00") })
    set_runs([])
    write_file(
      "park/zones.csv",
      zones_header + "Lawn,20,30,20,100,,,,,2026-07-06,12\nBank,20,30,10,100,8,30,,,2026-07-06,12",
    )
    write_file(
      "park/weather.csv",
      weather_header + "2026-07-06,forecast,0,4\n2026-07-07,forecast,0,4\n",
    )
    expect run_command("park --date 2026-07-06") == expected_plan("held/{printed}")
    scene()
  })
}

test "a run that's over before the hours open is used and credited, and releases nothing"
    with scenarios {
  after_monday("22:00", "monday", () => {
    tuesday = "park --date 2026-07-07 --dry-run"
    set_runs(["2026-07-06 14:00,Lawn,2"])
    expect run_command(tuesday) == expected_plan("held/afternoon-test")

    set_runs([
      "2026-07-06 14:00,Lawn,24",
      "2026-07-06 15:00,Bank,2",
      "2026-07-06 22:00,Bank,8",
      "2026-07-06 22:38,Bank,8",
    ])
    expect run_command(tuesday) == expected_plan("held/long-test")

    set_runs(["2026-07-06 21:52,Bank,8", "2026-07-06 22:00,Lawn,0"])
    expect run_command(tuesday) == expected_plan("held/ends-at-opening")

    set_runs(["2026-07-06 14:00,Lawn,0", "2026-07-06 21:59,Bank,8"])
    expect run_command(tuesday) == expected_plan("held/runs-past-opening")
  })
}

test "a night's runs still report it once the hours have been moved later" with scenarios {
  after_monday("22:00", "monday", () => {
    set_park(Settings { weekly_liters: 1000, hours: between("23:00", "06:00") })
    set_runs([
      "2026-07-06 14:00,Lawn,2",
      "2026-07-06 22:00,Bank,8",
      "2026-07-06 22:08,Lawn,24",
      "2026-07-06 22:38,Bank,8",
      "2026-07-06 23:16,Bank,8",
    ])
    expect run_command("park --date 2026-07-07") == expected_plan("hours/later-hours")
  })
}

test "a valve test after midnight releases nothing if the hours open later still" with scenarios {
  after_monday("02:00", "small-hours-monday", () => {
    set_runs(["2026-07-07 00:30,Lawn,2"])
    expect run_command("park --date 2026-07-07") == expected_plan("held/midnight-test")
  })
}

test "a zone that's removed midweek has to be put back, and its water is still held"
    with scenarios {
  after_monday("22:00", "monday", () => {
    saved = contents("soil.json")
    write_file("park/zones.csv", zones_header + "Lawn,20,30,20,100,,,,,2026-07-06,12\n")
    expect run_command("park --date 2026-07-07") == CommandResult {
      exit_code: 1,
      stderr: "soilwater: zones.csv: Bank is gone, but its water for 2026-07-06 counts toward this "
        + "week. Put it back until the week is over, with off_until if it mustn't run\n",
    }

    expect contents("soil.json") == saved
    add_row("zones.csv", "Bank,20,30,10,100,8,30,,2026-12-31,2026-07-06,12")
    expect run_command("park --date 2026-07-07").stdout.contains("\nHeld       720\n")
  })
}

test "a schedule that's copied into the log before it has run isn't credited" with scenarios {
  (command, start) =
    each(("park", "2026-07-08 22:00"), ("park --date 2026-07-07", "2026-07-08 06:00"))
  with_park(() => {
    add_row("runs.csv", "{start},East bank,8")
    expect run_command(command) == CommandResult {
      exit_code: 1,
      stderr: "soilwater: runs.csv, line 4: this run can't have ended yet\n",
    }
  })
}

test "more rain than was forecast is added to the soil" with scenarios {
  with_park(() => {
    expect run_command("park").exit_code == 0
    add_row("weather.csv", "2026-07-07,measured,8,")
    expect run_command("park").stdout.contains("20.00      +2.00  12.87      7.37  21 min\n")
  })
}

test "a crew that has run more than the allowance is shown by how much" with scenarios {
  with_park(() => {
    add_row("runs.csv", "2026-07-07 22:00,Front lawn,35")
    printed = run_command("park").stdout
    expect printed.contains("\nNo watering tonight.\n") and printed.ends_with("\nLeft       -60\n")
  })
}

test "the allowance is only blamed if it has too little for another minute" with scenarios {
  (weekly_liters, lacking) = each((2319, "allowance"), (2320, "time"))
  with_park(() => {
    set_park(Settings { weekly_liters, hours: between("22:00", "22:20") })
    expect run_command("park").stdout.contains("  8 of 24 min, out of {lacking}\n")
  })
}

test "planning a past night again doesn't give back the water that it may have run" with scenarios {
  after_monday("22:00", "monday", () => {
    add_row("weather.csv", "2026-07-06,measured,3,")
    expect run_command("park --date 2026-07-06") == CommandResult {
      exit_code: 1,
      stderr: "soilwater: runs.csv: Lawn may have run on 2026-07-06, so that night's plan can't "
        + "change until it's logged. Log 0 minutes for any run that didn't happen\n",
    }

    expect run_command("park --date 2026-07-06 --dry-run").exit_code == 0
    expect run_command("park --date 2026-07-07").stdout.contains("\nHeld       720\n")
  })
}

test "planning again while the sprinklers run doesn't give their water back" with scenarios {
  with_park(() => {
    expect run_command("park").exit_code == 0
    main_host().move_clock(16h)
    add_row("weather.csv", "2026-07-08,forecast,40,1")
    expect run_command("park").exit_code == 1

    main_host().move_clock(8h)
    add_row("weather.csv", "2026-07-08,measured,0,5\n2026-07-09,forecast,0,5")
    expect run_command("park").stdout.contains("\nHeld     2,040\nTonight      0\n")
  })
}

// Each zone's nozzles are its mm_per_hour and liters_per_minute.
fn set_nozzles(lawn: Str, bank: Str, bank_limit: Int = 8) {
  rows =
    "Lawn,20,{lawn},100,,,,,2026-07-06,12\nBank,20,{bank},100,{bank_limit},30,,,2026-07-06,13.5"
  write_file("park/zones.csv", zones_header + rows)
}

// On Monday morning, a plan was made with a mistyped flow, and again with the right one. That gave
// Lawn 24 minutes, and Bank runs of 8, 8 and 5: 690 liters of 1,000.
fn after_corrected_monday(scene: fn()) {
  with_park(() => {
    set_park(Settings { weekly_liters: 1000 })
    set_runs([])
    write_file(
      "park/weather.csv",
      weather_header + "2026-07-06,forecast,0,4\n2026-07-07,forecast,0,11\n2026-07-08,forecast,0,4",
    )

    main_host().move_clock(-48h)
    set_nozzles("30,200", "30,10")
    expect run_command("park --date 2026-07-06") == expected_plan("flows/mistyped-flow")
    set_nozzles("30,20", "30,10")
    expect run_command("park --date 2026-07-06") == expected_plan("flows/corrected-flow")
    main_host().move_clock(49h)
    scene()
  })
}

test "smaller nozzles don't give back the water that has already run" with scenarios {
  after_corrected_monday(() => {
    set_nozzles("15,10", "30,10")
    set_runs([
      "2026-07-06 22:00,Bank,8",
      "2026-07-06 22:08,Lawn,24",
      "2026-07-06 22:38,Bank,8",
      "2026-07-06 23:16,Bank,5",
    ])
    expect run_command("park --date 2026-07-07 --dry-run") == expected_plan("flows/new-nozzles")
  })
}

test "each night keeps its own flows, even for an early run of a zone that wasn't scheduled"
    with scenarios {
  after_corrected_monday(() => {
    set_nozzles("15,10", "30,10")
    add_row("runs.csv", "2026-07-06 22:00,Bank,21\n2026-07-06 22:08,Lawn,24")
    add_row("runs.csv", "2026-07-06 22:38,Bank,0\n2026-07-06 23:16,Bank,0")
    expect run_command("park --date 2026-07-07") == expected_plan("flows/total-and-zeros")

    set_nozzles("12,8", "15,5")
    add_row("runs.csv", "2026-07-07 14:00,Bank,2\n2026-07-07 22:00,Lawn,20")
    add_row("runs.csv", "2026-07-08 07:00,Lawn,1")
    expect run_command("park --date 2026-07-08") == expected_plan("flows/nozzles-again")
  })
}

test "a row reports one run however long it is, and the longest of the others stay held"
    with scenarios {
  after_corrected_monday(() => {
    tuesday = "park --date 2026-07-07 --dry-run"
    set_runs(["2026-07-06 22:00,Bank,24", "2026-07-06 22:08,Lawn,24"])
    expect run_command(tuesday) == expected_plan("held/stuck-open")

    set_nozzles("15,10", "30,12")
    set_runs(["2026-07-06 22:00,Bank,0"])
    expect run_command(tuesday) == expected_plan("held/one-skipped")

    set_nozzles("30,20", "30,10", bank_limit: 4)
    set_runs(["2026-07-06 22:00,Bank,8", "2026-07-06 22:08,Lawn,24", "2026-07-06 22:38,Bank,8"])
    expect run_command(tuesday) == expected_plan("held/shorter-limit")
  })
}

// The scene begins at 07:00 on this day in July, with nothing logged.
fn on_july(day: Int, zones: [Str], weather: [Str], scene: fn()) {
  with_park(() => {
    main_host().move_clock(24h * (day - 8))
    write_file("park/zones.csv", zones_header + zones.join("\n") + "\n")
    write_file("park/weather.csv", weather_header + weather.join("\n") + "\n")
    set_runs([])
    scene()
  })
}

const long_weekend: List<Text> = ["saturday", "sunday", "2026-07-13"]

fn on_friday(scene: fn()) {
  zones = [
    "Lawn,20,30,20,100,,,,,2026-07-10,20",
    "Bank,20,30,10,100,8,30,,,2026-07-10,17",
    "Maples,30,24,10,80,,,2026-10-01,,2026-07-10,30",
    "Courtyard,25,30,30,50,,,,,2026-07-10,21.5",
  ]
  weather = [
    "2026-07-10,forecast,0,3",
    "2026-07-11,forecast,0,6",
    "2026-07-12,forecast,0,",
    "2026-07-13,forecast,20,1",
  ]
  on_july(10, zones, weather, scene)
}

test "closing later nights doesn't change tonight's plan by itself" with scenarios {
  on_friday(() => {
    set_park(Settings { weekly_liters: 5000, closed_nights: long_weekend })
    expect run_command("park --date 2026-07-10 --dry-run") == expected_plan("ahead/friday")
  })
}

test "a closed night goes by its plan's date, and schedules nothing" with scenarios {
  settings = Settings { weekly_liters: 4000, hours: between(each("22:00", "02:00"), "06:00") }
  with_park(() => {
    add_row("zones.csv", "Broken,20,30,10,100,,,,2026-07-08,2026-07-06,0")
    set_park(Settings { ..settings, closed_nights: ["thursday", "2026-07-09"] })
    expect run_command("park").stdout.contains("\nTonight, between ")

    set_park(Settings { ..settings, closed_nights: [each("wednesday", "2026-07-08")] })
    printed = run_command("park").stdout
    expect printed.count("  closed\n") == 5 and printed.count("  off\n") == 1
    expect printed.contains("\n\nNo watering tonight: the night is closed.\n\n")
    expect printed.contains("\nTonight      0\n")

    main_host().move_clock(24h)
    add_row("weather.csv", "2026-07-09,forecast,0,5")
    expect run_command("park").stdout.contains("\nHeld         0\n")
  })
}

test "a night that may have run can't be closed until it's logged" with scenarios {
  after_monday("22:00", "monday", () => {
    saved = contents("soil.json")
    set_park(Settings { weekly_liters: 1000, closed_nights: ["monday"] })
    refused = run_command("park --date 2026-07-06")
    expect refused.exit_code == 1 and refused.stderr.contains("may have run on 2026-07-06")
    expect contents("soil.json") == saved
    expect run_command("park --date 2026-07-07 --dry-run").stdout.contains("\nHeld       720\n")

    add_row("runs.csv", "2026-07-06 22:00,Bank,8\n2026-07-06 22:08,Lawn,24")
    add_row("runs.csv", "2026-07-06 22:38,Bank,0\n2026-07-06 23:16,Bank,0")
    expect run_command("park --date 2026-07-06").stdout.contains("\nUsed       560\n")
  })
}

test "a date that doesn't exist can't be closed" with scenarios {
  with_park(() => {
    set_park(Settings { weekly_liters: 1000, closed_nights: ["tuesday", "2026-02-30"] })
    refused = run_command("park --date 2026-07-06")
    expect refused.exit_code == 1 and refused.stdout == "" and refused.stderr.contains("park.json")
  })
}

test "planning ahead waters the zones that wouldn't last through the closed nights" with scenarios {
  on_friday(() => {
    set_park(Settings { weekly_liters: 5000, closed_nights: long_weekend, plan_ahead: true })
    expect run_command("park --date 2026-07-10") == expected_plan("ahead/before-the-weekend")
  })
}

test "six closed nights at most are looked through, by today's mark" with scenarios {
  zones = [
    "Lawn,20,30,20,100,,,,,2026-07-12,17",
    "Bank,20,30,10,100,8,30,,,2026-07-12,16.5",
    "Maples,30,24,10,80,,,2026-07-12,,2026-07-12,30",
  ]
  on_july(12, zones, ["2026-07-12,forecast,0,1", "2026-07-19,forecast,0,9"], () => {
    dates = july(13).through(july(22)).map(date => "{date}")
    set_park(Settings { weekly_liters: 5000, closed_nights: dates, plan_ahead: true })
    expect run_command("park --date 2026-07-12") == expected_plan("ahead/ten-closed-nights")
  })
}

test "established zones leave room for tomorrow's rain" with scenarios {
  zones = [
    "Lawn,20,30,20,100,,,,,2026-07-12,13",
    "Bank,20,30,10,100,8,30,,,2026-07-12,7",
    "Maples,30,24,10,80,,,2026-10-01,,2026-07-12,24",
  ]
  on_july(12, zones, ["2026-07-12,forecast,0,4", "2026-07-13,forecast,15,3"], () => {
    set_park(Settings { weekly_liters: 5000, plan_ahead: true })
    expect run_command("park --date 2026-07-12") == expected_plan("ahead/before-a-storm")
  })
}

fn closed_wednesday(weekly_liters: Int) -> Settings {
  Settings { weekly_liters, closed_nights: ["2026-07-08"], plan_ahead: true }
}

// The maples reserve 480 liters.
fn in_a_tight_week(scene: fn()) {
  zones = [
    "Lawn,20,30,20,100,,,,,2026-07-06,10",
    "Bank,20,30,10,100,8,30,,,2026-07-06,13.5",
    "Maples,30,24,10,80,,,2026-10-01,,2026-07-06,25",
  ]
  weather = [
    "2026-07-06,forecast,0,4",
    "2026-07-07,forecast,0,5",
    "2026-07-08,forecast,0,5",
    "2026-07-09,forecast,12,2",
  ]
  on_july(6, zones, weather, scene)
}

test "water is reserved for young plantings, even on a closed night" with scenarios {
  in_a_tight_week(() => {
    set_park(closed_wednesday(1100))
    expect run_command("park --date 2026-07-06") == expected_plan("ahead/tight-week")

    main_host().move_clock(51h)
    set_runs(["2026-07-06 22:00,Lawn,24", "2026-07-08 09:00,Bank,2"])
    expect run_command("park --date 2026-07-08") == expected_plan("ahead/closed-wednesday")
  })
}

test "the reserve is blamed after the allowance, and before the time" with scenarios {
  (weekly_liters, lawn, maples) = each(
    (19, "0 of 28 min, out of allowance", "1 of 20 min, out of allowance"),
    (20, "0 of 28 min, rest reserved", "2 of 20 min, out of allowance"),
    (200, "0 of 28 min, rest reserved", "10 of 20 min, out of time"),
    (699, "10 of 28 min, rest reserved", "0 of 20 min, out of time"),
    (700, "10 of 28 min, out of time", "0 of 20 min, out of time"),
  )
  in_a_tight_week(() => {
    set_park(Settings { ..closed_wednesday(weekly_liters), hours: between("05:50", "06:00") })
    printed = run_command("park").stdout
    expect printed.contains("  6.00  {lawn}\n") and printed.contains("  21.80  {maples}\n")
    expect printed.contains("Reserved") == (weekly_liters != 20)
  })
}

test "a zone reserves through its last open night as a young one that's not off" with scenarios {
  zones = [
    "Lawn,20,30,20,100,,,,,2026-07-07,8",
    "Bank,20,30,10,100,8,30,,,2026-07-07,20",
    "Maples,30,24,10,80,,,2026-07-09,,2026-07-07,30",
    "Hedge,25,35,7,100,,,2026-10-01,2026-07-08,2026-07-07,10",
    "Sod,25,30,50,100,,,2026-10-01,2026-07-11,2026-07-07,10",
  ]
  on_july(7, zones, ["2026-07-07,forecast,0,5"], () => {
    set_park(Settings {
      weekly_liters: 900,
      hours: between("02:00", "06:00"),
      plan_ahead: true,
      closed_nights: ["sunday"],
    })

    expect run_command("park --date 2026-07-07") == expected_plan("ahead/off-and-young")
  })
}

// After a dry Monday, these want 17, 2 and 30 minutes.
const east_bank = "East bank,20,36,40,100,8,30,,,2026-07-06,13.5"
const planters = "Planters,8,60,10,50,,,2026-10-01,,2026-07-06,7.5"
const front_lawn = "Front lawn,25,30,60,100,,,,,2026-07-06,14"
const dry_monday = "2026-07-06,forecast,0,4"

test "short runs are lengthened and held in full, but logged ones count as they ran"
    with scenarios {
  zones = [
    east_bank,
    "West bank,18,36,30,100,8,20,,,2026-07-06,12.2",
    planters,
    front_lawn,
    "Courtyard,25,30,30,50,,,,,2026-07-06,20",
  ]
  on_july(6, zones, [dry_monday], () => {
    set_park(Settings { weekly_liters: 20_000, min_run_minutes: 3 })
    expect run_command("park --date 2026-07-06") == expected_plan("min_run/lengthened")

    main_host().move_clock(24h)
    add_row("weather.csv", "2026-07-06,measured,0,4\n2026-07-07,forecast,0,4")
    set_runs([
      "2026-07-06 14:00,Courtyard,1",
      "2026-07-06 22:08,West bank,8",
      "2026-07-06 22:16,Front lawn,30",
      "2026-07-06 22:54,Planters,2",
      "2026-07-06 22:57,West bank,8",
    ])
    expect run_command("park --date 2026-07-07") == expected_plan("min_run/lengthened-and-held")
  })
}

test "a night that was planned with short runs stays held as it was scheduled" with scenarios {
  unset: Int? = each(none, 1)
  on_july(6, [east_bank, planters], [dry_monday], () => {
    set_park(Settings { weekly_liters: 20_000, min_run_minutes: unset })
    expect run_command("park --date 2026-07-06") == expected_plan("min_run/unset")

    main_host().move_clock(24h)
    set_park(Settings { weekly_liters: 20_000, min_run_minutes: 8 })
    add_row("weather.csv", "2026-07-06,measured,0,4\n2026-07-07,forecast,0,2")
    expect run_command("park --date 2026-07-07") == expected_plan("min_run/set-a-day-later")
  })
}

test "a longer run may take the room for rain, but no zone that asks for nothing gets one"
    with scenarios {
  zones = [
    front_lawn,
    "Back lawn,25,30,50,100,,,,,2026-07-06,15.2",
    "Side lawn,25,30,20,100,,,,,2026-07-06,13",
    "Verge,18,30,80,100,,,,2026-07-10,2026-07-06,6",
    "Trough,2,90,5,25,,,,,2026-07-06,1.8",
  ]
  on_july(6, zones, [dry_monday, "2026-07-07,forecast,17,3"], () => {
    set_park(Settings { weekly_liters: 20_000, min_run_minutes: 4, plan_ahead: true })
    expect run_command("park --date 2026-07-06") == expected_plan("min_run/before-rain")
  })
}

test "a zone that goes short counts the extra minutes among those it wanted" with scenarios {
  on_july(6, [front_lawn, east_bank], [dry_monday], () => {
    set_park(Settings { weekly_liters: 2300, min_run_minutes: 3 })
    expect run_command("park --date 2026-07-06") == expected_plan("min_run/cut-short")
  })
}

test "a min_run_minutes that's out of range is refused" with scenarios {
  wrong = each(0, 61)
  on_july(6, [front_lawn], [dry_monday], () => {
    set_park(Settings { weekly_liters: 20_000, min_run_minutes: wrong })
    refused = run_command("park --date 2026-07-06")
    expect refused.exit_code == 1 and refused.stdout == "" and refused.stderr.contains("park.json")
  })
}

test "a slope's last run is left out if the allowance or the hours can't lengthen it"
    with scenarios {
  (weekly_liters, from, verdict) = each(
    (760, "04:41", "19 min"),
    (759, "04:41", "16 of 19 min, out of allowance"),
    (760, "04:42", "16 of 19 min, out of time"),
    (759, "04:42", "16 of 19 min, out of allowance"),
  )
  on_july(6, [east_bank], [dry_monday], () => {
    set_park(Settings { weekly_liters, hours: between(from, "06:00"), min_run_minutes: 3 })
    expect run_command("park").stdout.contains("  9.50  {verdict}\n")
  })
}

test "an established zone's run isn't lengthened into the reserve" with scenarios {
  (weekly_liters, lawn) = each(
    (59, "0 of 28 min, out of allowance"),
    (60, "0 of 28 min, rest reserved"),
    (539, "0 of 28 min, rest reserved"),
    (540, "3 of 28 min, rest reserved"),
  )
  in_a_tight_week(() => {
    set_park(Settings { ..closed_wednesday(weekly_liters), min_run_minutes: 3 })
    expect run_command("park").stdout.contains("  6.00  {lawn}\n")
  })
}

test "a slope whose limit is below min_run_minutes runs for its limit each time" with scenarios {
  on_july(6, [east_bank, planters], [dry_monday], () => {
    set_park(Settings { weekly_liters: 20_000, min_run_minutes: 9 })
    printed = run_command("park").stdout
    expect printed.contains("  9.50  24 min\n") and printed.count("  East bank        8  ") == 3
    expect printed.contains("  5.50  9 min\n")
  })
}

// The bank's eleven runs take the whole night, and leave ten pauses of 37 minutes.
fn beside_a_long_bank(scene: fn()) {
  zones = [
    "Bank,25,12,40,100,10,37,,,2026-07-06,7",
    "Front,25,30,60,100,,,,,2026-07-06,11.5",
    "Side,25,30,60,100,,,,,2026-07-06,12",
    "Back,25,30,60,100,,,,,2026-07-06,13",
    "Verge,25,30,60,100,,,,,2026-07-06,14",
  ]
  on_july(6, zones, [dry_monday, "2026-07-07,forecast,0,4"], scene)
}

test "lawns that fit in a slope's pauses are watered in full" with scenarios {
  shortest = each(3, 1)
  beside_a_long_bank(() => {
    set_park(Settings { weekly_liters: 100_000, min_run_minutes: shortest })
    expect run_command("park --date 2026-07-06") == expected_plan("turns/lawns-in-the-pauses")
  })
}

test "slopes take the time that those ahead of them leave, as early as they can" with scenarios {
  zones = [
    "A,20,20,40,100,8,20,,,2026-07-06,13",
    "B,20,20,40,100,8,20,,,2026-07-06,5",
    "C,20,30,40,100,10,30,,,2026-07-06,8",
  ]
  on_july(6, zones, [dry_monday], () => {
    set_park(Settings { weekly_liters: 50_000, hours: between("04:00", "06:00") })
    expect run_command("park --date 2026-07-06") == expected_plan("turns/three-slopes")
  })
}

const plain_lawn = "Lawn,25,30,60,100,,,,,2026-07-06,14"

// Monday's hours last until 23:00 on Tuesday, and the scene begins that morning.
fn after_daytime_monday(scene: fn()) {
  weather = [dry_monday, "2026-07-07,forecast,0,4", "2026-07-08,forecast,0,4"]
  on_july(6, [plain_lawn], weather, () => {
    set_park(Settings { weekly_liters: 2400, hours: between("05:00", "23:00") })
    expect run_command("park --date 2026-07-06") == expected_plan("hours/daytime-monday")
    main_host().move_clock(24h)
    scene()
  })
}

test "a night opens once the one before it has closed, and its run reports only itself"
    with scenarios {
  after_daytime_monday(() => {
    set_park(Settings { weekly_liters: 2400 })
    expect run_command("park --date 2026-07-07") == expected_plan("hours/opens-after-monday")

    main_host().move_clock(24h)
    set_runs(["2026-07-07 23:00,Lawn,10"])
    expect run_command("park").stdout.contains("\nUsed       600\nHeld     1,800\nTonight      0\n")
  })
}

test "if the night before leaves no time, zones are out of time" with scenarios {
  until = each("22:00", "23:00")
  after_daytime_monday(() => {
    set_park(Settings { weekly_liters: 2400, hours: between("18:00", until) })
    printed = run_command("park").stdout
    expect printed.contains("  0 of 38 min, out of time\n\nNo watering tonight.\n")
  })
}

test "a night with no runs delays the next one too, by its last saved plan" with scenarios {
  (replanned, opening) = each(("", "23:00"), (" --dry-run", "22:30"))
  on_july(6, [plain_lawn], [dry_monday, "2026-07-07,forecast,0,4"], () => {
    set_park(Settings { weekly_liters: 0, hours: between("05:00", "22:30") })
    expect run_command("park").exit_code == 0
    set_park(Settings { weekly_liters: 0, hours: between("05:00", "23:00") })
    expect run_command("park{replanned}").stdout.contains("No watering tonight.")

    main_host().move_clock(24h)
    set_park(Settings { weekly_liters: 2400 })
    expect run_command("park").stdout.contains("Tonight, between Tue {opening} and Wed 06:00\n")
  })
}

test "checks that find two zones empty don't stop them from taking turns" with scenarios {
  zones = ["A,25,30,60,100,,,,,2026-07-06,0", "B,25,30,60,100,,,,,2026-07-06,0"]
  on_july(6, zones, [], () => {
    for date in july(6).through(july(27)) { add_row("weather.csv", "{date},forecast,0,4") }
    set_park(Settings { weekly_liters: 3000 })
    expect run_command("park --date 2026-07-06") == expected_plan("turns/first-empty-zone")

    for (day, last, next) in [(13, "A", "B"), (20, "B", "A"), (27, "A", "B")] {
      main_host().move_clock(24h * 7)
      add_row("runs.csv", "{july(day - 7)} 22:00,{last},50")
      write_file("park/zones.csv", contents("zones.csv").replace("{july(day - 7)}", "{july(day)}"))
      made = run_command("park --date {july(day)}")
      expect made.stdout.contains("\n22:00  22:50  {next} ")
      if day == 13 { expect made == expected_plan("turns/second-empty-zone") }
    }
  })
}

test "a slope's total can be logged in one row, with rows of 0 at its other starts" with scenarios {
  beside_a_long_bank(() => {
    set_park(Settings { weekly_liters: 100_000, min_run_minutes: 3 })
    expect run_command("park --date 2026-07-06") == expected_plan("turns/lawns-in-the-pauses")

    main_host().move_clock(24h)
    add_row(
      "runs.csv",
      "2026-07-06 22:00,Bank,110\n2026-07-06 22:47,Bank,0\n2026-07-06 23:34,Bank,0",
    )
    for start in ["00:21", "01:08", "01:55", "02:42", "03:29", "04:16", "05:03", "05:50"] {
      add_row("runs.csv", "2026-07-07 {start},Bank,0")
    }

    add_row("runs.csv", "2026-07-06 22:10,Front,35\n2026-07-06 22:57,Side,34")
    add_row("runs.csv", "2026-07-06 23:44,Back,32\n2026-07-07 00:31,Verge,30")
    expect run_command("park --date 2026-07-07") == expected_plan("held/total-at-the-first-start")
  })
}

test "last night can be planned again once its run after midnight is logged" with scenarios {
  is_planned = each(false, true)
  on_july(6, [plain_lawn.replace(",60,", ",600,")], [dry_monday], () => {
    set_park(Settings { weekly_liters: 1500, hours: between("02:00", "06:00") })
    if is_planned {
      expect run_command("park").stdout.contains("\n02:00  02:02  Lawn")
    }

    main_host().move_clock(24h)
    write_file("park/zones.csv", zones_header + plain_lawn)
    set_runs(["2026-07-07 02:00,Lawn,2"])
    expect run_command("park --date 2026-07-06") == expected_plan("hours/ran-past-midnight")
  })
}

// These count quarters of an hour from noon on Monday, up to noon on Wednesday.
type Quarters = Int where 0 <= it <= 192
type Few = Int where 0 <= it <= 8

test "a run is accepted just if it has really ended, and isn't from a later night" (
  clock: Quarters,
  start: Quarters,
  length: Few,
  is_dry_run: Bool,
) with scenarios {
  (until, closes) = each(("06:00", 72), ("23:00", 48))
  on_july(6, [plain_lawn], [dry_monday], () => {
    set_park(Settings { weekly_liters: 1500, hours: between("22:00", until) })
    noon = time.parse("2026-07-06T12:00:00-04:00") else panic("that's not a time")
    main_host().move_clock(5h + 15m * clock)
    set_runs(["{noon + 15m * start},Lawn,{15 * length}"])

    made = run_command("park --date 2026-07-06" + if is_dry_run { " --dry-run" } else { "" })
    if start + length <= clock and start < closes {
      expect made.exit_code == 0
    } else {
      expect made == CommandResult {
        exit_code: 1,
        stderr: "soilwater: runs.csv, line 2: this run can't have ended yet\n",
      }
    }
  })
}
