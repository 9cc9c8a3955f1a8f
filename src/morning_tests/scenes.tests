// Parks, mornings and drawn values that the tests of several subjects use. The tests in this folder
// call `morning.plan` directly, with no machine around it.
import ../inputs { Files, When }
import ../memory { Memory }
import ../morning { Plan }
import ../samples { Settings, at_eight, between, july, runs_header, weather_header, zones_header }

pub const small_park = Settings { weekly_liters: 500, replay_days: 7 }

pub fn with_hours(from: Str, until: Str) -> Settings {
  Settings { ..small_park, hours: between(from, until) }
}

pub fn with_allowance(weekly_liters: Int) -> Settings { Settings { ..small_park, weekly_liters } }

// One lawn, which has 10 mm of its 20 on 6 July. Each day is forecast to be dry, and to take 2 mm.
pub fn one_lawn(runs: Str = "", weather: Str = "", settings: Settings = small_park) -> Files {
  forecasts = july(1).through(july(31)).map(date => "{date},forecast,0,2\n").join("")
  Files {
    park: settings.file_text(),
    zones: zones_header + "A,20,30,10,100,,,,,2026-07-06,10\n",
    weather: weather_header + forecasts + weather,
    runs: runs_header + runs,
  }
}

// Lawns like `one_lawn`'s, with a letter for each name. On Monday each wants 240 liters of the 500.
pub fn lawns(names: Str, runs: Str = "") -> Files {
  rows = names.char_list().map(name => "{name},20,30,10,100,,,,,2026-07-06,10\n")
  Files { ..one_lawn(runs), zones: zones_header + rows.join("") }
}

pub fn slope_with(limit: Int, rows: [(Moment, Int)]) -> Files {
  var files = one_lawn(rows.map(((start, minutes)) => "{start},A,{minutes}\n").join(""))
  files.park = with_allowance(2000).file_text()
  files.zones = zones_header + "A,20,30,10,400,{limit},30,,,2026-07-06,10"
  files
}

pub fn morning_of(day: Int) -> When { at_eight(july(day)) }

// This is 23:00, an hour after the usual hours have opened.
pub fn late_on_monday() -> When { When { ..morning_of(6), now: morning_of(6).now + 15h } }

// Returns a plan's memory as the next command would read it from soil.json.
pub fn reloaded(made: Plan) -> Memory { memory.parse(made.memory.encode()) }

pub type Amount = Int where 0 <= it <= 25
pub type Delay = Int where 1 <= it <= 8
pub type Lag = Int where 0 <= it <= 3
pub type Nozzle = Int where 1 <= it <= 30

pub table Plot | flow: Int | soak: Str {
  lawn         | 30        | ","
  bank         | 10        | "8,30"
  verge        | 7         | ","
}

pub data Watering { day: Int, logged_on: Int, start: Moment, zone: Text, minutes: Int, liters: Int }

pub fn park_with_flows(plots: [Plot], flows: [Nozzle], logged: [Watering]) -> Files {
  var files = one_lawn(logged.map(run => "{run.start},{run.zone},{run.minutes}\n").join(""))
  files.park = with_allowance(4000).file_text()
  files.zones = zones_header
  for at, plot in plots {
    files.zones.add("{plot.name},20,30,{flows[at]},300,{plot.soak},,,2026-07-06,10\n")
  }

  files
}
