// The command, which reads a park's folder and the clock, saves the soil and prints the plan.
import cli
import io
import system
import zone
import ./calendar { Today }
import ./inputs { Files, When }
import ./memory
import ./morning { Plan }
import ./park
import ./report
import ./runs
import ./sheet { Problem }
import ./weather
import ./zones

// Updates the water in each zone's soil, and prints tonight's sprinkler schedule.
data Options {
  folder: cli.File,   // the folder with park.json, zones.csv, weather.csv and runs.csv
  date: Today?,       // plan for this date in place of today
  dry_run: Bool,      // print the plan without remembering it
  forget_runs: Bool,  // accept that recent rows have been taken out of runs.csv
}

Options is cli.Cli { folder as "PARK", date as "--date YYYY-MM-DD" }

fn read_files(folder: Path) -> Files {
  Files {
    park: io.read_text("{folder}/{park.file}"),
    zones: io.read_text("{folder}/{zones.file}"),
    weather: io.read_text("{folder}/{weather.file}"),
    runs: io.read_text("{folder}/{runs.file}"),
  }
}

fn read_clock(options: Options) -> When {
  claim if succeeds { result.is_dry_run == options.dry_run }

  time_zone = zone.local(system.time_zone())
  now = Clock.now()
  real_today = time_zone.to_local(now).date
  today = options.date else real_today
  if today > real_today and not options.dry_run {
    fail Problem { file: memory.file, message: "{today} hasn't come yet, so it needs --dry-run" }
  }

  When { today, now, time_zone, is_dry_run: options.dry_run }
}

fn run(options: Options) -> Text {
  claim if options.dry_run { plan_and_remember never called }
  claim never uses files except [files.read, plan_and_remember]

  // What's printed is a plan as it was made, by the same clocks.
  claim before report.text(shown, clocks) {
    any morning.plan(_, planned_for, _, _) returned made {
      identical(shown, made) and identical(clocks, planned_for.time_zone)
    }
  }

  folder = options.folder.path()
  when = read_clock(options)
  plan = if options.dry_run {
    preview(folder, when, options.forget_runs)
  } else {
    plan_and_remember(folder, when, options.forget_runs)
  }

  report.text(plan, when.time_zone)
}

fn preview(folder: Path, when: When, forget_runs: Bool) -> Plan {
  files = read_files(folder)
  saved = io.read("{folder}/{memory.file}") catch io.Error { reason: :missing, .. } {
    return morning.plan(files, when)
  }

  morning.plan(files, when, memory.parse(saved), forget_runs)
}

fn plan_and_remember(folder: Path, when: When, forget_runs: Bool) -> Plan {
  proved require not when.is_dry_run

  files = read_files(folder)
  var made: Plan? = none
  io.update("{folder}/{memory.file}", saved => {
    plan = morning.plan(files, when, saved.map(bytes => memory.parse(bytes)), forget_runs)
    made = plan
    plan.memory.encode()
  })

  made else panic("an update that succeeds has made a plan")
}

fn stop(exit_code: u8, message: Str) -> u8 {
  io.report(exit_code, "soilwater: {system.unquoted_line(message)}")
}

fn main() -> u8 {
  options = cli.read<Options>("soilwater") catch e { return cli.report(e) }
  text = run(options) catch e {
    return match e {
      Problem(problem) => stop(1, problem.describe())
      io.Error(cause) => stop(2, "{cause}")
      zone.UnknownZone(cause) => stop(2, "{cause}")
    }
  }

  io.write_stdout(text) catch e { return stop(3, "the output is incomplete: {e}") }
  0
}
