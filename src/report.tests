import time { Date }
import tzdata
import ./calendar { Weekday }
import ./inputs { Files }
import ./memory { Memory }
import ./samples {
  Settings, at_eight, between, july, new_york, runs_header, weather_header, zones_header,
}

// A deep, empty lawn wants more than any night has. Returns its printed start, end and minutes.
fn whole_night(place: Str, date: Str, from: Str, until: Str) -> Text {
  time_zone = tzdata.load(place) else panic("that's not a time zone")
  today = Date.parse(date) else panic("that's not a date")
  files = Files {
    park: Settings { weekly_liters: 9000, hours: between(from, until) }.file_text(),
    zones: zones_header + "Deep,1000,10,1,100,,,,,{date},0",
    weather: weather_header + "{date},forecast,0,1",
    runs: runs_header,
  }

  plan = morning.plan(files, at_eight(today, time_zone))
  (_, some(below_heading)) = text(plan, time_zone).cut_text("Minutes  Liters\n") else return "none"
  cells = below_heading.lines()[0].words().filter(cell => cell != "Deep")
  cells[..cells.size - 1].join(" ")
}

test whole_night {
  "Asia/Kathmandu", "2026-07-06", "22:00", "06:00"      => "22:00 06:00 480"
  "Europe/London", "2026-12-31", "00:00", "04:30"       => "00:00 04:30 270"
  "Europe/London", "2028-02-28", "19:15", "00:00"       => "19:15 00:00 285"
  "America/New_York", "2026-03-07", "02:00", "06:00"    => "03:00 06:00 180"
  "America/New_York", "2026-03-07", "22:00", "02:30"    => "22:00 01:30 210"
  "America/New_York", "2026-03-07", "02:10", "02:50"    => "none"
  "America/New_York", "2026-10-31", "22:00", "06:00"    => "22:00 EDT 06:00 EST 540"
  "America/New_York", "2026-10-31", "01:30", "03:00"    => "01:30 EST 03:00 EST 90"
  "America/New_York", "2026-10-31", "22:00", "01:30"    => "22:00 EDT 01:30 EDT 210"
  "America/Santiago", "2026-04-04", "22:00", "06:00"    => "22:00 -03 06:00 -04 540"
  "America/Santiago", "2026-09-05", "22:00", "06:00"    => "22:00 -04 06:00 -03 420"
  "Australia/Lord_Howe", "2026-10-03", "22:00", "06:00" => "22:00 +1030 06:00 +11 450"
}

// The model below is written from the rules in README.md and NOTES.md, and not from the code. Its
// depths are in hundredths of a millimeter, and its day 0 is Monday 6 July.
type Few = Int where 1 <= it <= 40
type DayNumber = Int where -1 <= it <= 14
type Hundredths = Int where 0 <= it <= 900
type Storm = Int where 0 <= it <= 2500
type Percent = Int where 40 <= it <= 160

// A flat zone that holds 20 mm, and starts with 12.
data Bed { rate: Few, flow: Few, percent: Percent, young_until: DayNumber, off_until: DayNumber? }

// One day, with what was forecast for it beforehand.
data Spell {
  rain: Hundredths?,
  drying: Hundredths,
  forecast_rain: Storm?,
  forecast_drying: Hundredths?,
  is_closed: Bool,
  is_logged: Bool,  // Otherwise its runs are never reported.
}

data Season {
  beds: [Bed; 3],
  days: [Spell; 15],
  weekly: u8,
  week_starts: Weekday,
  plans_ahead: Bool,
  shortest: Few?,
}

const night_minutes = 90

fn mm(hundredths: Int) -> Text { "{hundredths / 100}.{(hundredths % 100).zero_pad(2)}" }

fn cell(hundredths: Int?) -> Text { hundredths.map(amount => mm(amount)) else "" }

fn Bed.dries(self, drying: Int) -> Int { (drying * @percent + 50) / 100 }

fn Bed.after(self, level: Int, rain: Int, drying: Int) -> Int {
  (level + rain - @dries(drying)).clamp(0, 2000)
}

fn Bed.is_off(self, day: Int) -> Bool { day <= (@off_until else -1) }

fn Season.files(self, today: Int, log: Str, has_forecasts: Bool) -> Files {
  var closed = List<Text>(), weather = copy weather_header, zones = copy zones_header
  for day, spell in @days {
    date = july(6 + day)
    if spell.is_closed { closed.push("{date}") }
    if day <= today {
      weather.add("{date},forecast,{mm(spell.rain else 0)},{mm(spell.drying)}\n")
    } else if has_forecasts {
      weather.add("{date},forecast,{cell(spell.forecast_rain)},{cell(spell.forecast_drying)}\n")
    }
  }

  for at, bed in @beds {
    off = bed.off_until.map(day => "{july(6 + day)}") else ""
    zones.add("Z{at},20,{bed.rate},{bed.flow},{bed.percent},,,{july(6 + bed.young_until)},{off},")
    zones.add("2026-07-06,12\n")
  }

  settings = Settings {
    weekly_liters: @liters(),
    hours: between("22:00", "23:30"),
    week_starts: @week_starts,
    replay_days: 7,
    closed_nights: closed,
    plan_ahead: @plans_ahead,
    min_run_minutes: @shortest,
  }

  Files { park: settings.file_text(), zones, weather, runs: runs_header + log }
}

fn Season.liters(self) -> Int { 30 * Int(@weekly) }

fn Season.starts_week(self, day: Int) -> Bool { day % 7 == Int(@week_starts) }

fn Season.drying(self, day: Int, today: Int) -> Int {
  @days[day].forecast_drying else @days[today].drying
}

fn Season.lowest(self, bed: Bed, today: Int, tomorrow: Int) -> Int? {
  if not @plans_ahead or @days[today].is_closed or not @days[today + 1].is_closed { return none }
  var mornings: List<Int> = [tomorrow]
  for day in today + 1..=today + 6 {
    if not @days[day].is_closed { break }
    level = mornings[mornings.size - 1]
    mornings.push(bed.after(level, @days[day].forecast_rain else 0, @drying(day, today)))
  }

  mornings.min()
}

fn Season.reserve(self, bed: Bed, today: Int) -> Int {
  var day = today + 1, drying = 0, minutes = 0
  while @plans_ahead and not @starts_week(day) {
    drying += bed.dries(@drying(day, today))
    if not @days[day].is_closed and day <= bed.young_until and not bed.is_off(day) {
      while minutes * bed.rate * 100 < drying * 60 { minutes += 1 }
    }

    day += 1
  }

  minutes * bed.flow
}

// What's left of the week and the night, as the zones take their turns.
data Budget { liters: Int, minutes: Int, reserve: Int }

// Returns the minutes that a zone gets, and what its row says about tonight.
fn Season.turn(self, bed: Bed, today: Int, tomorrow: Int, edit left: Budget) -> (Int, Text) {
  if bed.is_off(today) { return (0, "off") }
  if @days[today].is_closed { return (0, "closed") }
  is_young = today <= bed.young_until
  if (@lowest(bed, today, tomorrow) else tomorrow) >= (if is_young { 1500 } else { 1000 }) {
    return (0, "can wait")
  }

  var depth = 2000 - tomorrow
  if depth * 60 < bed.rate * 100 { return (0, "can wait") }
  excess = (@days[today + 1].forecast_rain else 0) - bed.dries(@drying(today + 1, today))
  if @plans_ahead and not is_young and excess > 0 { depth -= excess }
  refill = depth * 60 / (bed.rate * 100)
  if refill <= 0 { return (0, "waits for rain") }

  shortest = @shortest else 1
  wanted = max(refill, shortest)
  for got in 0..wanted {
    short = "{got} of {wanted} min"
    needed = if got == 0 { shortest } else { 1 }  // A run only starts if it can last.
    if left.liters < needed * bed.flow { return (got, "{short}, out of allowance") }
    if not is_young and left.liters - needed * bed.flow < left.reserve {
      return (got, "{short}, rest reserved")
    }

    if left.minutes < needed { return (got, "{short}, out of time") }
    left.liters -= bed.flow
    left.minutes -= 1
  }

  (wanted, "{wanted} min")
}

test "nine mornings of closed nights and forecasts print what a plain model says" (season: Season) {
  var before: Memory? = none, log = "", liters = season.liters()
  var levels = [1200; 3], unmet = [0; 3]
  for today in 0..9 {
    when = at_eight(july(6 + today))
    made = morning.plan(season.files(today, log, true), when, before)
    blind = morning.plan(season.files(today, log, false), when, before)
    expect made.memory.settled == blind.memory.settled
    expect made.memory.weather_used == blind.memory.weather_used
    before = made.memory
    printed = text(made, new_york())

    spell = season.days[today]
    if season.starts_week(today) { liters = season.liters() }
    reserve = season.beds.sum(bed => season.reserve(bed, today))
    var left = Budget { liters, minutes: night_minutes, reserve }, line = List<(Int, Int, Int)>()
    now = levels
    for at, bed in season.beds {
      unmet[at] += max(bed.dries(spell.drying) - (spell.rain else 0) - now[at], 0)
      levels[at] = bed.after(now[at], spell.rain else 0, spell.drying)
      mark = if today <= bed.young_until { 1500 } else { 1000 }
      line.push((levels[at] - mark, if levels[at] < 1000 { -unmet[at] } else { 0 }, at))
    }

    for (_, _, at) in line.sorted() {
      bed = season.beds[at]
      (minutes, verdict) = season.turn(bed, today, levels[at], edit left)
      lowest = cell(season.lowest(bed, today, levels[at]))
      row = printed.lines().first_where(each => each.starts_with("Z{at} "))
        else panic("it's listed")
      expect row.words()
        .list()
        .join(" ")
        .ends_with("20.00 {mm(now[at])} {mm(levels[at])} {lowest} {verdict}".replace("  ", " "))

      if minutes > 0 and spell.is_logged {
        log.add("{july(6 + today)} 22:00,Z{at},{minutes}\n")
        levels[at] = min(levels[at] + minutes * bed.rate * 100 / 60, 2000)
      }

      if levels[at] >= 1000 { unmet[at] = 0 }
    }

    expect made.schedule.liters() == liters - left.liters
    liters = left.liters
    shown = min(reserve, liters)
    expect printed.contains("Reserved") == (shown > 0)
    expect printed.contains("plantings: {shown.with_commas()} of what's left\n") == (shown > 0)
  }
}
