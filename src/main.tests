// These tests run the real main on a simulated machine, which has the example park in park/.
// They're about the command itself. Those in main_tests/ use the same machine, and are about its
// plans.
import time
import server/scenarios {
  CommandResult, check_all_or_nothing, check_concurrent, main_host, read_file, run_command,
  start_command, write_file,
}
import ./samples { Settings, runs_header }

const example_park: [u8] = embed "../example/park.json"
const example_zones: [u8] = embed "../example/zones.csv"
const example_weather: [u8] = embed "../example/weather.csv"
const example_runs: [u8] = embed "../example/runs.csv"
const example_plan: [u8] = embed "../test/example.out"
const corrected_plan: [u8] = embed "../test/corrected.out"
const expected_plans = embed "../test/plans/"

// The scene begins at 07:00 on Wednesday 8 July 2026, in New York.
pub fn with_park(scene: fn()) {
  files: [(Str, [u8])] = [
    ("park/park.json", example_park),
    ("park/zones.csv", example_zones),
    ("park/weather.csv", example_weather),
    ("park/runs.csv", example_runs),
  ]
  scenarios.run(
    main,
    autostart: false,
    settings: ["TZ=EST5EDT,M3.2.0,M11.1.0"],
    files: files,
    () => {
      start = time.parse("2026-07-08T07:00:00-04:00") else panic("that's not a time")
      main_host().move_clock(start - Clock.now())
      scene()
    },
  )
}

pub fn contents(name: Str) -> Text { read_file("park/{name}") else panic("that file isn't there") }

pub fn add_row(name: Str, row: Str) { write_file("park/{name}", "{contents(name)}{row}\n") }

pub fn set_park(settings: Settings) { write_file("park/park.json", settings.file_text()) }

pub fn set_runs(rows: [Str]) { write_file("park/runs.csv", runs_header + rows.join("\n")) }

// A command that succeeds, and prints this file of test/plans/.
pub fn expected_plan(name: Str) -> CommandResult {
  found =
    expected_plans.first_where(each => each.0 == "{name}.out") else panic("there's no such plan")
  CommandResult { stdout: found.1.utf8_lossy() }
}

test "the example park's plan" with scenarios {
  with_park(() => {
    expect run_command("park") == CommandResult { stdout: example_plan.utf8_lossy() }
  })
}

test "rain that was forecast and never fell is taken back out of the soil" with scenarios {
  with_park(() => {
    expect run_command("park").exit_code == 0
    add_row("weather.csv", "2026-07-07,measured,0.5,")
    expect run_command("park") == CommandResult { stdout: corrected_plan.utf8_lossy() }
  })
}

test "each kind of failure has its exit code" with scenarios {
  with_park(() => {
    expect run_command("").exit_code == 2
    expect run_command("elsewhere").exit_code == 2
    expect run_command("park --date 9999-12-31").exit_code == 2
    expect run_command("TZ=Nowhere/Land park").exit_code == 2

    process = start_command("park")
    process.close_output()
    expect process.wait_for_exit(1m) == 3

    add_row("runs.csv", "2026-07-07 22:00,Back lawn,5")
    expect run_command("park") == CommandResult {
      exit_code: 1,
      stderr: "soilwater: runs.csv, line 4: there's no zone Back lawn\n",
    }
  })
}

test "running twice in a morning changes nothing" with scenarios {
  with_park(() => {
    first = run_command("park")
    saved = contents("soil.json")
    expect run_command("park") == first
    expect contents("soil.json") == saved
  })
}

test "a dry run saves nothing, and is the only way to look ahead" with scenarios {
  with_park(() => {
    add_row("weather.csv", "2026-07-09,forecast,0,5")
    expect run_command("park --dry-run").stdout.bytes == example_plan
    expect run_command("park --date 2026-07-09 --dry-run").exit_code == 0
    expect run_command("park --date 2026-07-09").exit_code == 1
    expect read_file("park/soil.json") is none
  })
}

test "a damaged memory is reported and left alone" with scenarios {
  with_park(() => {
    write_file("park/soil.json", "[")
    refused = run_command("park")
    expect refused.exit_code == 1 and refused.stderr.contains("soil.json: it's damaged")
    expect contents("soil.json") == "["
  })
}

test "an impossible amount in the memory is reported as damage" with scenarios {
  kept = each(
    `"settled": {"East bank": MOISTURE}`,
    `"histories": {"East bank": {"from": "2026-07-01", "moisture": MOISTURE}}`,
  )
  with_park(() => {
    saved = `{"planned_on": "2026-07-07", "open_from": "2026-07-07", `
      + kept.replace("MOISTURE", `{"mm": 0, "unmet": 92233720368547758.07}`)
      + "}"
    write_file("park/soil.json", saved)
    refused = run_command("park")
    expect refused.exit_code == 1 and refused.stderr.contains("soil.json: it's damaged")
  })
}

test "whatever fails, the memory is the old one or the new one" with scenarios {
  with_park(() => {
    expect run_command("park --date 2026-07-07").exit_code == 0
    check_all_or_nothing("park --date 2026-07-08")
  })
}

test "two commands at once act as if one ran after the other" with scenarios {
  other = each("park", "park --date 2026-07-07", "park --dry-run")
  with_park(() => check_concurrent("park", other))
}
