// These tests run the real main on a simulated machine, which has the example park in park/.
import time
import server/scenarios {
  CommandResult, check_all_or_nothing, check_concurrent, main_host, read_file, run_command,
  start_command, write_file,
}

const example_park: [u8] = embed "../example/park.json"
const example_zones: [u8] = embed "../example/zones.csv"
const example_weather: [u8] = embed "../example/weather.csv"
const example_runs: [u8] = embed "../example/runs.csv"
const example_plan: [u8] = embed "../test/example.out"
const corrected_plan: [u8] = embed "../test/corrected.out"

// The scene begins at 07:00 on Wednesday 8 July 2026, in New York.
fn with_park(scene: fn()) {
  files: [(Str, [u8])] = [
    ("park/park.json", example_park),
    ("park/zones.csv", example_zones),
    ("park/weather.csv", example_weather),
    ("park/runs.csv", example_runs),
  ]
  scenarios.run(
    main,
    autostart: false,
    settings: ["TZ=EST5EDT,M3.2.0,M11.1.0"],
    files: files,
    () => {
      start = time.parse("2026-07-08T07:00:00-04:00") else panic("that's not a time")
      main_host().move_clock(start - Clock.now())
      scene()
    },
  )
}

fn contents(name: Str) -> Text { read_file("park/{name}") else panic("that file isn't there") }

fn add_row(name: Str, row: Str) { write_file("park/{name}", "{contents(name)}{row}\n") }

test "the example park's plan" with scenarios {
  with_park(() => {
    expect run_command("park") == CommandResult { stdout: example_plan.utf8_lossy() }
  })
}

test "a zone that gets less than it needs is shown with the reason" with scenarios {
  with_park(() => {
    write_file("park/park.json", contents("park.json").replace("06:00", "22:20"))
    add_row("zones.csv", "Broken,20,30,10,100,,,,2026-07-08,2026-07-06,0")
    printed = run_command("park").stdout
    expect printed.contains("  8 of 24 min, out of time\n") and printed.contains("  off\n")
  })
}

test "a wet day needs no watering" with scenarios {
  with_park(() => {
    add_row("weather.csv", "2026-07-08,forecast,40,1")
    expect run_command("park").stdout.contains("\nNo watering tonight.\n")
  })
}

test "a soaking pause keeps its length when the clocks go forward" with scenarios {
  with_park(() => {
    write_file("park/park.json", contents("park.json").replace("22:00", "01:50"))
    write_file(
      "park/zones.csv",
      contents("zones.csv").lines()[0] + "\nBank,20,60,10,100,8,30,,,2026-03-07,9",
    )
    write_file("park/weather.csv", "date,source,rain_mm,drying_mm\n2026-03-07,forecast,0,1")
    write_file("park/runs.csv", "start,zone,minutes")
    printed = run_command("park --date 2026-03-07").stdout
    expect printed.contains("01:50 EST  01:58 EST  Bank")
      and printed.contains("03:28 EDT  03:32 EDT  Bank")
  })
}

test "each kind of failure has its exit code" with scenarios {
  with_park(() => {
    expect run_command("").exit_code == 2
    expect run_command("elsewhere").exit_code == 2
    expect run_command("park --date 9999-12-31").exit_code == 2
    expect run_command("TZ=Nowhere/Land park").exit_code == 2

    process = start_command("park")
    process.close_output()
    expect process.wait_for_exit(1m) == 3

    add_row("runs.csv", "2026-07-07 22:00,Back lawn,5")
    expect run_command("park") == CommandResult {
      exit_code: 1,
      stderr: "soilwater: runs.csv, line 4: there's no zone Back lawn\n",
    }
  })
}

test "running twice in a morning changes nothing" with scenarios {
  with_park(() => {
    first = run_command("park")
    saved = contents("soil.json")
    expect run_command("park") == first
    expect contents("soil.json") == saved
  })
}

test "a dry run saves nothing, and is the only way to look ahead" with scenarios {
  with_park(() => {
    add_row("weather.csv", "2026-07-09,forecast,0,5")
    expect run_command("park --dry-run").stdout.bytes == example_plan
    expect run_command("park --date 2026-07-09 --dry-run").exit_code == 0
    expect run_command("park --date 2026-07-09").exit_code == 1
    expect read_file("park/soil.json") is none
  })
}

test "a damaged memory is reported and left alone" with scenarios {
  with_park(() => {
    write_file("park/soil.json", "[")
    refused = run_command("park")
    expect refused.exit_code == 1 and refused.stderr.contains("soil.json: it's damaged")
    expect contents("soil.json") == "["
  })
}

test "whatever fails, the memory is the old one or the new one" with scenarios {
  with_park(() => {
    expect run_command("park --date 2026-07-07").exit_code == 0
    check_all_or_nothing("park --date 2026-07-08")
  })
}

test "two commands at once act as if one ran after the other" with scenarios {
  other = each("park", "park --date 2026-07-07", "park --dry-run")
  with_park(() => check_concurrent("park", other))
}

test "an overwritten log doesn't give the week's water back" with scenarios {
  with_park(() => {
    expect run_command("park").exit_code == 0
    write_file("park/runs.csv", "start,zone,minutes\n")
    refused = run_command("park")
    expect refused.exit_code == 1 and refused.stdout == ""
    expect refused.stderr.contains("the run of Front lawn at 2026-07-06 22:00 is gone")

    expect run_command("park --forget-runs").stdout.contains("\nUsed         0\n")
    expect run_command("park").exit_code == 0
  })
}

test "the next morning lists the runs that haven't been reported" with scenarios {
  with_park(() => {
    expect run_command("park").exit_code == 0
    main_host().move_clock(24h)
    add_row("weather.csv", "2026-07-09,forecast,0,5")
    add_row("runs.csv", "2026-07-08 22:00,East bank,8")
    printed = run_command("park").stdout
    expect printed.contains("\nHeld     1,720\n")
    expect printed.contains("\n2026-07-08  East bank         2       16\n")
  })
}

test "rain that was forecast and never fell is taken back out of the soil" with scenarios {
  with_park(() => {
    expect run_command("park").exit_code == 0
    add_row("weather.csv", "2026-07-07,measured,0.5,")
    expect run_command("park") == CommandResult { stdout: corrected_plan.utf8_lossy() }
  })
}
