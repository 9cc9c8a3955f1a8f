// The command, which reads a park's folder and the clock, and prints the morning's plan.
import cli
import io
import system
import zone
import ./calendar { Today }
import ./morning { Files, When }
import ./park
import ./report
import ./runs
import ./sheet { Problem }
import ./weather
import ./zones

// Updates the water in each zone's soil, and prints tonight's sprinkler schedule.
data Options {
  folder: cli.File,  // the folder with park.json, zones.csv, weather.csv and runs.csv
  date: Today?,      // plan for this date in place of today
}

Options is cli.Cli { folder as "PARK", date as "--date YYYY-MM-DD" }

fn read_files(folder: Path) -> Files {
  Files {
    park: io.read_text("{folder}/{park.file}"),
    zones: io.read_text("{folder}/{zones.file}"),
    weather: io.read_text("{folder}/{weather.file}"),
    runs: io.read_text("{folder}/{runs.file}"),
  }
}

fn read_clock(options: Options) -> When {
  time_zone = zone.local(system.time_zone())
  now = Clock.now()
  today = options.date else time_zone.to_local(now).date
  When { today, now: min(now, time_zone.start_of_day(calendar.days_after(today, 1))), time_zone }
}

fn run(options: Options) -> Text {
  when = read_clock(options)
  report.text(morning.plan(read_files(options.folder.path()), when), when.time_zone)
}

fn stop(exit_code: u8, message: Str) -> u8 {
  io.report(exit_code, "soilwater: {system.unquoted_line(message)}")
}

fn main() -> u8 {
  options = cli.read<Options>("soilwater") catch e { return cli.report(e) }
  text = run(options) catch e {
    return match e {
      Problem(problem) => stop(1, problem.describe())
      io.Error(cause) => stop(2, "{cause}")
      zone.UnknownZone(cause) => stop(2, "{cause}")
    }
  }

  io.write_stdout(text) catch e { return stop(3, "the output is incomplete: {e}") }
  0
}
