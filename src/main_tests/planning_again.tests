// A second plan for the same night.
import server/scenarios { CommandResult, main_host, run_command, write_file }
import ../main { add_row, contents, expected_plan, set_park, set_runs, with_park }
import ../samples { Settings, between, zones_header }
import ./scenes { after_monday, dry_monday, on_july, plain_lawn }

test "planning a past night again doesn't give back the water that it may have run" with scenarios {
  after_monday("22:00", "monday", () => {
    add_row("weather.csv", "2026-07-06,measured,3,")
    expect run_command("park --date 2026-07-06") == CommandResult {
      exit_code: 1,
      stderr: "soilwater: runs.csv: Lawn may have run on 2026-07-06, so that night's plan can't "
        + "change until it's logged. Log 0 minutes for any run that didn't happen\n",
    }

    expect run_command("park --date 2026-07-06 --dry-run").exit_code == 0
    expect run_command("park --date 2026-07-07").stdout.contains("\nHeld       720\n")
  })
}

test "planning again while the sprinklers run doesn't give their water back" with scenarios {
  with_park(() => {
    expect run_command("park").exit_code == 0
    main_host().move_clock(16h)
    add_row("weather.csv", "2026-07-08,forecast,40,1")
    expect run_command("park").exit_code == 1

    main_host().move_clock(8h)
    add_row("weather.csv", "2026-07-08,measured,0,5\n2026-07-09,forecast,0,5")
    expect run_command("park").stdout.contains("\nHeld     2,040\nTonight      0\n")
  })
}

test "a night that may have run can't be closed until it's logged" with scenarios {
  after_monday("22:00", "monday", () => {
    saved = contents("soil.json")
    set_park(Settings { weekly_liters: 1000, closed_nights: ["monday"] })
    refused = run_command("park --date 2026-07-06")
    expect refused.exit_code == 1 and refused.stderr.contains("may have run on 2026-07-06")
    expect contents("soil.json") == saved
    expect run_command("park --date 2026-07-07 --dry-run").stdout.contains("\nHeld       720\n")

    add_row("runs.csv", "2026-07-06 22:00,Bank,8\n2026-07-06 22:08,Lawn,24")
    add_row("runs.csv", "2026-07-06 22:38,Bank,0\n2026-07-06 23:16,Bank,0")
    expect run_command("park --date 2026-07-06").stdout.contains("\nUsed       560\n")
  })
}

test "last night can be planned again once its run after midnight is logged" with scenarios {
  is_planned = each(false, true)
  on_july(6, [plain_lawn.replace(",60,", ",600,")], [dry_monday], () => {
    set_park(Settings { weekly_liters: 1500, hours: between("02:00", "06:00") })
    if is_planned {
      expect run_command("park").stdout.contains("\n02:00  02:02  Lawn")
    }

    main_host().move_clock(24h)
    write_file("park/zones.csv", zones_header + plain_lawn)
    set_runs(["2026-07-07 02:00,Lawn,2"])
    expect run_command("park --date 2026-07-06") == expected_plan("hours/ran-past-midnight")
  })
}
