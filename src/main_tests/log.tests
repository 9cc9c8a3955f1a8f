// Which rows runs.csv may have, and which it has to keep.
import time
import server/scenarios { CommandResult, main_host, run_command, write_file }
import ../main { add_row, contents, expected_plan, set_park, set_runs, with_park }
import ../samples { Settings, between }
import ./scenes { after_late_measurements, dry_monday, on_july, plain_lawn }

test "an overwritten log doesn't give the week's water back" with scenarios {
  with_park(() => {
    expect run_command("park").exit_code == 0
    write_file("park/runs.csv", "start,zone,minutes\n")
    refused = run_command("park")
    expect refused.exit_code == 1 and refused.stdout == ""
    expect refused.stderr.contains("the run of Front lawn at 2026-07-06 22:00 is gone")

    expect run_command("park --dry-run") == refused
    expect run_command("park --dry-run --forget-runs").stdout.contains("\nUsed         0\n")
    expect run_command("park") == refused

    expect run_command("park --forget-runs").stdout.contains("\nUsed         0\n")
    expect run_command("park").exit_code == 0
  })
}

test "one deleted row is refused, or else taken out of the soil and the week" with scenarios {
  after_late_measurements(() => {
    write_file("park/runs.csv", contents("runs.csv").replace("2026-07-05 22:00,Courtyard,4\n", ""))
    refused = run_command("park --date 2026-07-07")
    expect refused.exit_code == 1 and refused.stdout == ""
    expect refused.stderr.contains("--forget-runs")
    expect run_command("park --date 2026-07-07 --dry-run --forget-runs")
      == expected_plan("log/row-forgotten")
  })
}

test "runs that overlap are refused, even with a row of 0 between them" with scenarios {
  on_july(7, [plain_lawn], [dry_monday, "2026-07-07,forecast,0,4"], () => {
    set_park(Settings { weekly_liters: 100_000 })
    set_runs(["2026-07-06 22:00,Lawn,30", "2026-07-06 22:10,Lawn,0", "2026-07-06 22:29,Lawn,5"])
    expect run_command("park --date 2026-07-07") == CommandResult {
      exit_code: 1,
      stderr: "soilwater: runs.csv, line 4: this repeats or overlaps the run on line 2\n",
    }
  })
}

test "a run that starts as the hours close is a later night's, and is refused" with scenarios {
  on_july(7, [plain_lawn], [dry_monday], () => {
    set_park(Settings { weekly_liters: 100_000 })
    set_runs(["2026-07-07 05:59,Lawn,1", "2026-07-07 06:00,Lawn,1"])
    expect run_command("park --date 2026-07-06") == CommandResult {
      exit_code: 1,
      stderr: "soilwater: runs.csv, line 3: this run can't have ended yet\n",
    }
  })
}

test "a schedule that's copied into the log before it has run isn't credited" with scenarios {
  (command, start) =
    each(("park", "2026-07-08 22:00"), ("park --date 2026-07-07", "2026-07-08 06:00"))
  with_park(() => {
    add_row("runs.csv", "{start},East bank,8")
    expect run_command(command) == CommandResult {
      exit_code: 1,
      stderr: "soilwater: runs.csv, line 4: this run can't have ended yet\n",
    }
  })
}

// These count quarters of an hour from noon on Monday, up to noon on Wednesday.
type Quarters = Int where 0 <= it <= 192
type Few = Int where 0 <= it <= 8

test "a run is accepted just if it has really ended, and isn't from a later night" (
  clock: Quarters,
  start: Quarters,
  length: Few,
  is_dry_run: Bool,
) with scenarios {
  (until, closes) = each(("06:00", 72), ("23:00", 48))
  on_july(6, [plain_lawn], [dry_monday], () => {
    set_park(Settings { weekly_liters: 1500, hours: between("22:00", until) })
    noon = time.parse("2026-07-06T12:00:00-04:00") else panic("that's not a time")
    main_host().move_clock(5h + 15m * clock)
    set_runs(["{noon + 15m * start},Lawn,{15 * length}"])

    made = run_command("park --date 2026-07-06" + if is_dry_run { " --dry-run" } else { "" })
    if start + length <= clock and start < closes {
      expect made.exit_code == 0
    } else {
      expect made == CommandResult {
        exit_code: 1,
        stderr: "soilwater: runs.csv, line 2: this run can't have ended yet\n",
      }
    }
  })
}
