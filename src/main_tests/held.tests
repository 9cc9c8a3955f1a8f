// Water that's held for scheduled runs, and the rows that release it.
import server/scenarios { CommandResult, main_host, run_command, write_file }
import ../main { add_row, contents, expected_plan, set_park, set_runs, with_park }
import ../samples { Settings, zones_header }
import ./scenes {
  after_corrected_monday, after_late_measurements, after_monday, beside_a_long_bank, set_nozzles,
}

test "the next morning lists the runs that haven't been reported" with scenarios {
  with_park(() => {
    expect run_command("park").exit_code == 0
    main_host().move_clock(24h)
    add_row("weather.csv", "2026-07-09,forecast,0,5")
    add_row("runs.csv", "2026-07-08 22:00,East bank,8")
    printed = run_command("park").stdout
    expect printed.contains("\nHeld     1,720\n")
    expect printed.contains("\n2026-07-08  East bank         2       16\n")
  })
}

test "a run that's over before the hours open is used and credited, and releases nothing"
    with scenarios {
  after_monday("22:00", "monday", () => {
    tuesday = "park --date 2026-07-07 --dry-run"
    set_runs(["2026-07-06 14:00,Lawn,2"])
    expect run_command(tuesday) == expected_plan("held/afternoon-test")

    set_runs([
      "2026-07-06 14:00,Lawn,24",
      "2026-07-06 15:00,Bank,2",
      "2026-07-06 22:00,Bank,8",
      "2026-07-06 22:38,Bank,8",
    ])
    expect run_command(tuesday) == expected_plan("held/long-test")

    set_runs(["2026-07-06 21:52,Bank,8", "2026-07-06 22:00,Lawn,0"])
    expect run_command(tuesday) == expected_plan("held/ends-at-opening")

    set_runs(["2026-07-06 14:00,Lawn,0", "2026-07-06 21:59,Bank,8"])
    expect run_command(tuesday) == expected_plan("held/runs-past-opening")
  })
}

test "a valve test after midnight releases nothing if the hours open later still" with scenarios {
  after_monday("02:00", "small-hours-monday", () => {
    set_runs(["2026-07-07 00:30,Lawn,2"])
    expect run_command("park --date 2026-07-07") == expected_plan("held/midnight-test")
  })
}

test "a row reports one run however long it is, and the longest of the others stay held"
    with scenarios {
  after_corrected_monday(() => {
    tuesday = "park --date 2026-07-07 --dry-run"
    set_runs(["2026-07-06 22:00,Bank,24", "2026-07-06 22:08,Lawn,24"])
    expect run_command(tuesday) == expected_plan("held/stuck-open")

    set_nozzles("15,10", "30,12")
    set_runs(["2026-07-06 22:00,Bank,0"])
    expect run_command(tuesday) == expected_plan("held/one-skipped")

    set_nozzles("30,20", "30,10", bank_limit: 4)
    set_runs(["2026-07-06 22:00,Bank,8", "2026-07-06 22:08,Lawn,24", "2026-07-06 22:38,Bank,8"])
    expect run_command(tuesday) == expected_plan("held/shorter-limit")
  })
}

test "a slope's total can be logged in one row, with rows of 0 at its other starts" with scenarios {
  beside_a_long_bank(() => {
    set_park(Settings { weekly_liters: 100_000, min_run_minutes: 3 })
    expect run_command("park --date 2026-07-06") == expected_plan("turns/lawns-in-the-pauses")

    main_host().move_clock(24h)
    add_row(
      "runs.csv",
      "2026-07-06 22:00,Bank,110\n2026-07-06 22:47,Bank,0\n2026-07-06 23:34,Bank,0",
    )
    for start in ["00:21", "01:08", "01:55", "02:42", "03:29", "04:16", "05:03", "05:50"] {
      add_row("runs.csv", "2026-07-07 {start},Bank,0")
    }

    add_row("runs.csv", "2026-07-06 22:10,Front,35\n2026-07-06 22:57,Side,34")
    add_row("runs.csv", "2026-07-06 23:44,Back,32\n2026-07-07 00:31,Verge,30")
    expect run_command("park --date 2026-07-07") == expected_plan("held/total-at-the-first-start")
  })
}

test "a zone that's removed midweek has to be put back, and its water is still held"
    with scenarios {
  after_monday("22:00", "monday", () => {
    saved = contents("soil.json")
    write_file("park/zones.csv", zones_header + "Lawn,20,30,20,100,,,,,2026-07-06,12\n")
    expect run_command("park --date 2026-07-07") == CommandResult {
      exit_code: 1,
      stderr: "soilwater: zones.csv: Bank is gone, but its water for 2026-07-06 counts toward this "
        + "week. Put it back until the week is over, with off_until if it mustn't run\n",
    }

    expect contents("soil.json") == saved
    add_row("zones.csv", "Bank,20,30,10,100,8,30,,2026-12-31,2026-07-06,12")
    expect run_command("park --date 2026-07-07").stdout.contains("\nHeld       720\n")
  })
}

test "a zone can't be renamed midweek, even along with its rows" with scenarios {
  after_late_measurements(() => {
    write_file("park/zones.csv", contents("zones.csv").replace("Bank", "Slope"))
    write_file("park/runs.csv", contents("runs.csv").replace("Bank", "Slope"))
    refused = run_command("park --date 2026-07-07 --forget-runs")
    expect refused.exit_code == 1 and refused.stdout == "" and refused.stderr.contains("off_until")
  })
}
