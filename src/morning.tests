import ./samples { Settings, between, july, new_york, runs_header, weather_header, zones_header }
import ./sheet { Problem }

const small_park = Settings { weekly_liters: 500, replay_days: 7 }

// One lawn, which has 10 mm of its 20 on 6 July. Each day is forecast to be dry, and to take 2 mm.
fn one_lawn(runs: Str = "", weather: Str = "", settings: Settings = small_park) -> Files {
  forecasts = july(1).through(july(31)).map(date => "{date},forecast,0,2\n").join("")
  Files {
    park: settings.file_text(),
    zones: zones_header + "A,20,30,10,100,,,,,2026-07-06,10\n",
    weather: weather_header + forecasts + weather,
    runs: runs_header + runs,
  }
}

fn with_hours(from: Str, until: Str) -> Settings {
  Settings { ..small_park, hours: between(from, until) }
}

fn with_allowance(weekly_liters: Int) -> Settings { Settings { ..small_park, weekly_liters } }

fn morning_of(day: Int) -> When {
  When { today: july(day), now: new_york().start_of_day(july(day)) + 8h, time_zone: new_york() }
}

// This is 23:00, an hour after the usual hours have opened.
fn late_on_monday() -> When { When { ..morning_of(6), now: morning_of(6).now + 15h } }

// Returns a plan's memory as the next command would read it from soil.json.
fn reloaded(made: Plan) -> Memory { memory.parse(made.memory.encode()) }

test "rain that's forecast for today puts off the watering" {
  expect plan(one_lawn(), morning_of(6)).schedule.liters() == 240
  expect plan(one_lawn(weather: "2026-07-06,forecast,6,2"), morning_of(6)).schedule.liters() == 0
}

test "what has run this week comes off the allowance" {
  expect plan(one_lawn("2026-07-06 22:00,A,47"), morning_of(12)).schedule.liters() == 30
  expect plan(one_lawn("2026-07-06 22:00,A,60"), morning_of(12)).schedule.liters() == 0
}

test "Sunday night is paid for by the week that's ending" {
  expect plan(one_lawn("2026-07-13 01:00,A,9\n2026-07-13 07:00,A,2"), morning_of(13)).allowance.used
    == 20
}

test "a schedule that didn't run adds nothing to the soil" {
  first = plan(one_lawn(), morning_of(6))
  expect first.schedule.liters() > 0
  expect plan(one_lawn(), morning_of(7), first.memory).standings[0].mm == 8
  expect plan(one_lawn("2026-07-06 22:00,A,6"), morning_of(7), first.memory).standings[0].mm == 11
}

test "a late measurement counts until its day is settled" {
  late = one_lawn(weather: "2026-07-06,measured,12,")
  still_open = plan(one_lawn(), morning_of(13)).memory
  expect plan(late, morning_of(14), still_open).standings[0].mm == 6

  settled = plan(one_lawn(), morning_of(14)).memory
  expect plan(late, morning_of(14), settled).standings[0].mm == 0
}

test "settled rows can be deleted, even if the replay is then made longer" {
  before = plan(one_lawn("2026-07-06 22:00,A,24"), morning_of(14)).memory
  var trimmed = one_lawn(settings: Settings { ..small_park, replay_days: each(7, 30) })
  trimmed.weather = trimmed.weather.replace("2026-07-06,forecast,0,2\n", "")
  expect plan(trimmed, morning_of(15), before).standings[0].mm == 4
}

test "a new check of the soil replaces the estimate" {
  before = plan(one_lawn(), morning_of(20)).memory
  checked = Files { ..one_lawn(), zones: zones_header + "A,20,30,10,100,,,,,2026-07-19,17" }
  expect plan(checked, morning_of(21), before).standings[0].mm == 13
}

test "a lowered capacity limits what was remembered" {
  before = plan(one_lawn("2026-07-06 22:00,A,24"), morning_of(14)).memory
  shallow = Files { ..one_lawn(), zones: zones_header + "A,15,30,10,100,,,,,2026-07-06,10" }
  expect plan(shallow, morning_of(14), before).standings[0].mm == 1
}

test "the mornings can't go backward" {
  before = plan(one_lawn(), morning_of(8)).memory
  expect plan(one_lawn(), morning_of(7), before) fails Problem { file: "soil.json", .. }
}

test "new permitted hours don't credit a settled run again" {
  var files = one_lawn("2026-07-07 05:30,A,24")
  var before = plan(files, morning_of(14)).memory
  files.park = with_hours("22:00", "05:00").file_text()
  for _ in 0..2 {
    again = plan(files, morning_of(14), before)
    expect again.standings[0].mm == 6
    before = again.memory
  }
}

// Monday's schedule has three cycles of 8 minutes. Returns the liters used and held on Tuesday.
fn used_and_held(runs: Str) -> (Int, Int) {
  bank = zones_header + "A,20,30,10,100,8,30,,,2026-07-06,10"
  monday = plan(Files { ..one_lawn(), zones: bank }, morning_of(6))
  week = plan(Files { ..one_lawn(runs), zones: bank }, morning_of(7), monday.memory).allowance
  (week.used, week.held)
}

test used_and_held {
  ""                      => (0, 240)
  "2026-07-06 22:00,A,8"  => (80, 160)
  "2026-07-06 22:00,A,24" => (240, 160)
  "2026-07-06 22:00,A,24\n2026-07-06 22:38,A,0\n2026-07-06 23:16,A,0" => (240, 0)
  "2026-07-06 22:00,A,90\n2026-07-06 22:38,A,0" => (900, 80)
  "2026-07-06 22:00,A,90\n2026-07-06 22:38,A,0\n2026-07-06 23:16,A,0" => (900, 0)
  "2026-07-06 22:00,A,8\n2026-07-06 22:38,A,3\n2026-07-06 23:16,A,0" => (110, 0)
}

test "a week with no sprinkler reports still keeps to the allowance" {
  var before: Memory? = none, liters = List<Int>()
  for day in 6..=13 {
    made = plan(one_lawn(), morning_of(day), before)
    liters.push(made.schedule.liters())
    before = made.memory
  }

  expect liters == [240, 260, 0, 0, 0, 0, 0, 400]
}

test "a morning's hand watering doesn't pass for that night's report" {
  files = one_lawn("2026-07-06 07:00,A,2")
  monday = plan(files, morning_of(6))
  expect monday.schedule.liters() == 220
  expect plan(files, morning_of(7), monday.memory).allowance.held == 220
}

// Late on Monday, a plan is made with one log. Returns the minutes held on Tuesday with the other.
// After a run of 5 minutes the plan has one of 31, and after 6 it has one of 30.
fn held_after_correction(first: Str, corrected: Str) -> Int {
  drier = "2026-07-06,forecast,0,8"
  late = late_on_monday()
  monday = plan(one_lawn(first, drier), late)
  tuesday = plan(one_lawn(corrected, drier), morning_of(7), monday.memory, forget_runs: true)
  tuesday.allowance.holds.sum(hold => hold.minutes)
}

test held_after_correction {
  "2026-07-06 14:00,A,5", "2026-07-06 14:00,A,480" => 31
  "2026-07-06 14:00,A,5", "2026-07-06 14:00,A,0"   => 31
  "2026-07-06 14:00,A,5", ""                       => 31
  "2026-07-06 14:00,A,5", "2026-07-06 22:00,A,0"   => 0
  "2026-07-06 21:55,A,6", "2026-07-06 21:55,A,5"   => 30
  "2026-07-06 21:55,A,5", "2026-07-06 21:55,A,6"   => 31
  "2026-07-06 22:00,A,5", "2026-07-06 22:00,A,5"   => 31
  "2026-07-06 22:00,A,5", "2026-07-06 22:05,A,5"   => 31
  "2026-07-06 22:00,A,5", "2026-07-06 22:00,A,36"  => 31
  "2026-07-06 10:30,A,5", "2026-07-06 22:30,A,5"   => 31
}

test "a night goes by the hours of its last plan" {
  first = plan(one_lawn(), morning_of(6))
  later = one_lawn(settings: with_hours("23:00", "06:00"))
  second = plan(later, morning_of(6), first.memory)
  tested = one_lawn("2026-07-06 22:30,A,2")
  expect plan(tested, morning_of(7), first.memory).allowance.held == 0
  expect plan(tested, morning_of(7), second.memory).allowance.held == 240
}

// Monday's memory, as it was saved before bookings had their hours.
const older_memory: Text = `{"planned_on":"2026-07-06","open_from":"2026-06-29","settled":{},`
  + `"counted":[],"bookings":[{"night":"2026-07-06","zone":"A","rows":1,"minutes":24}]}`

test "older memory opens, and its nights go by the present hours" {
  (row, held) = each(("2026-07-06 21:58,A,2", 240), ("2026-07-06 21:59,A,2", 0))
  expect plan(one_lawn(row), morning_of(7), memory.parse(older_memory)).allowance.held == held
}

// The older plan came after 2 minutes of hand watering at 07:00, and scheduled 22 more. Returns the
// runs and minutes that are held on Tuesday, which are the same on Wednesday.
fn held_by_older_memory(runs: Str) -> List<(Int, Int)> {
  saved = older_memory
    .replace("[]", `[[{"zone":"A","start":"2026-07-06T11:00:00.000Z"},"2026-07-06"]]`)
    .replace(`"rows":1`, `"rows":2`)
  tuesday = plan(one_lawn(runs), morning_of(7), memory.parse(saved))
  wednesday = plan(one_lawn(runs), morning_of(8), reloaded(tuesday))
  expect wednesday.allowance.holds.filter(hold => hold.night == july(6)) == tuesday.allowance.holds
  tuesday.allowance.holds.map(hold => (hold.rows, hold.minutes))
}

test held_by_older_memory {
  "2026-07-06 07:00,A,2"                        => [(1, 24)]
  "2026-07-06 07:00,A,24"                       => [(1, 24)]
  "2026-07-06 07:00,A,2\n2026-07-06 14:00,A,2"  => [(1, 24)]
  "2026-07-06 07:00,A,2\n2026-07-06 22:00,A,22" => []
  "2026-07-06 07:00,A,2\n2026-07-06 22:00,A,0"  => []
}

type Amount = Int where 0 <= it <= 25
type Delay = Int where 1 <= it <= 8

// What happens on one day, and how many mornings later each reading of it arrives.
data Story {
  forecast: Amount,
  rain: Amount,
  rain_delay: Delay,
  drying: Amount,
  minutes: Amount,
  run_delay: Delay,
  is_skipped: Bool,  // Nobody runs the command on this morning.
}

test "three weeks of late readings agree with working it all out afresh" (stories: [Story; 21]) {
  var before: Memory? = none
  for today, current in stories {
    if current.is_skipped { continue }

    // The model counts in half millimeters, and day 0 is a Monday.
    var files = one_lawn(), halves = 20, used = 0
    for day, story in stories[..today] {
      date = july(6 + day)
      var rain = story.forecast, minutes = 0
      if day + story.rain_delay <= today {
        files.weather.add("{date},measured,{story.rain},\n")
        rain = story.rain
      }

      if day + story.run_delay <= today {
        files.runs.add("{july(7 + day)} 01:00,A,{story.minutes}\n")
        minutes = story.minutes
      }

      files.weather.add("{date},forecast,{story.forecast},{story.drying}\n")
      halves = min(max(halves + 2 * (rain - story.drying), 0) + minutes, 40)
      if day / 7 == today / 7 { used += 10 * minutes }
    }

    made = plan(files, morning_of(6 + today), before)
    expect made.standings[0].mm.units == 50 * halves
    expect made.allowance.used == used
    expect made.schedule.liters() <= max(500 - used, 0)
    before = reloaded(made)
  }
}

test "a damaged file is refused or planned from, and never crashes" (position: u16, byte: Ascii?) {
  var files = one_lawn("2026-07-06 22:00,A,24\n2026-07-13 22:00,A,2")
  var saved = plan(files, morning_of(14)).memory.encode().utf8_lossy()
  match each(0..5) {
    0 => files.park = damaged(files.park, position, byte)
    1 => files.zones = damaged(files.zones, position, byte)
    2 => files.weather = damaged(files.weather, position, byte)
    3 => files.runs = damaged(files.runs, position, byte)
    else => saved = damaged(saved, position, byte)
  }

  made = plan(files, morning_of(15), memory.parse(saved)) catch Problem(_) { return }
  expect made.schedule.liters() <= made.allowance.weekly
}

test "an extreme in place of any number is refused or planned from, and never crashes" {
  extreme = each("0000", "9999", "4294967295", "92233720368547758.07", "9223372036854775807")
  good = one_lawn("2026-07-13 22:00,A,2\n2026-07-20 07:00,A,2")
  saved = plan(good, morning_of(20)).memory.encode().utf8_lossy()
  text = [good.park, good.zones, good.weather, good.runs, saved].join("|")
  for at in 1..text.size {
    if not numeric.has(text[at]) or numeric.has(text[at - 1]) { continue }
    changed = "{text[..at]}{extreme}{text[text.skip(at, numeric)..]}"
    parts = changed.split('|').list()
    files = Files { park: parts[0], zones: parts[1], weather: parts[2], runs: parts[3] }
    made = plan(files, morning_of(21), memory.parse(parts[4])) catch Problem(_) { continue }
    expect made.schedule.liters() <= made.allowance.weekly
  }
}

const numeric = ascii_set("0123456789.")

// Changes one byte, or cuts the text off there.
fn damaged(text: Str, position: u16, byte: Ascii?) -> Text {
  at = Int(position) % text.size
  if byte is some(new) { "{text[..at]}{Char(new)}{text[at + 1..]}" } else { text[..at] }
}

test "in a drought, empty zones take turns, however long the turns are" {
  var files = one_lawn(settings: with_allowance(each(400, 50)))
  var before: Memory? = none, watered = List<Text>()
  files.zones = zones_header
  for name in ["A", "B", "C", "D"] { files.zones.add("{name},20,30,10,300,,,,,2026-07-06,0\n") }
  for day in 6..=27 {
    made = plan(files, morning_of(day), before)
    for grant in made.schedule.grants.filter(each => each.minutes > 0) {
      files.runs.add("{july(day)} 22:00,{grant.zone.name},{grant.minutes}\n")
      watered.push(grant.zone.name)
    }

    before = reloaded(made)
  }

  expect watered.join("") == "ABCD"
}

type Lag = Int where 0 <= it <= 3

type Found = Int where 0 <= it <= 20
type Shower = Int where 0 <= it <= 12

// One day of a dry month, whose rain and watering are reported some mornings late. A check is
// entered that morning, and may be dated a little earlier, even in place of the last one.
data Visit { rain: Shower?, minutes: Amount?, delay: Delay, check: (Found, Lag)?, is_skipped: Bool }

// Returns the moisture and the missed drying on the morning after `today`, in half millimeters.
fn dried_out(visits: [Visit], checks: [Found?], today: Int) -> (Int, Int) {
  var halves = 0, missed = 0
  for day, visit in visits[..today + 1] {
    if checks[day] is some(found) { halves = 2 * found }
    if halves >= 20 { missed = 0 }

    is_known = day + visit.delay <= today
    evening = halves - 12 + if is_known { 2 * (visit.rain else 0) } else { 0 }
    missed += max(-evening, 0)
    halves = min(max(evening, 0) + if is_known { visit.minutes else 0 } else { 0 }, 40)
    if halves >= 20 { missed = 0 }
  }

  (halves, missed)
}

test "whenever the soil is checked, the drying missed since it was half full is kept" (
  visits: [Visit; 24],
) {
  var checks = List<Found?>.filled(24, none), last_check = "2026-07-06,0", before: Memory? = none
  for today, current in visits {
    if current.is_skipped and today > 0 { continue }
    if today > 0 and current.check is some((found, age)) {
      day = max(today - age, 0)
      for later in day..24 { checks[later] = none }
      checks[day] = found
      last_check = "{july(6 + day)},{found}"
    }

    // The rows of settled days are deleted.
    var files = Files { ..one_lawn(), weather: weather_header }
    files.zones = zones_header + "A,20,30,10,300,,,,,{last_check}"
    for day, visit in visits[..today + 1] {
      date = july(6 + day)
      if before is some(last) and date < last.open_from { continue }
      files.weather.add("{date},forecast,0,2\n")
      if day + visit.delay > today { continue }
      if visit.rain is some(rain) { files.weather.add("{date},measured,{rain},\n") }
      if visit.minutes is some(minutes) { files.runs.add("{date} 22:00,A,{minutes}\n") }
    }

    made = plan(files, morning_of(6 + today), before)
    (halves, missed) = dried_out(visits, checks, today)
    outlook = made.standings[0].outlook
    expect (outlook.mm.units, outlook.unmet.units) == (50 * halves, 50 * missed)
    before = reloaded(made)
  }
}

// The lawn is empty from the 6th, so it misses 2 mm each day.
fn checked(check: Str, runs: Str = "") -> Files {
  Files { ..one_lawn(runs), zones: zones_header + "A,20,30,10,100,,,,,2026-07-{check}" }
}

// Plans each morning in turn. Returns the drying missed by the morning after the last.
fn missed_after(mornings: [(Int, Files)]) -> Mm {
  var before: Memory? = none, missed: Mm = 0
  for (day, files) in mornings {
    made = plan(files, morning_of(day), before)
    missed = made.standings[0].outlook.unmet
    before = reloaded(made)
  }

  missed
}

test "a check at half or more clears the missed drying, until it's corrected" {
  first = (6, checked("06,0"))
  expect missed_after([first, (10, checked("10,9.99"))]) == 8
  expect missed_after([first, (10, checked("10,10"))]) == 0
  expect missed_after([first, (10, checked("10,10")), (10, checked("10,0"))]) == 10
  expect missed_after([
    first,
    (10, checked("10,10")),
    (17, checked("10,10")),
    (17, checked("10,0")),
  ]) == 24
}

test "a zone that no saved plan has listed starts with no missed drying" {
  expect missed_after([(10, checked("10,0"))]) == 2
  expect missed_after([(6, lawns("B")), (13, checked("13,0"))]) == 2
}

test "undoing a check back to a settled one keeps the missed drying, once" {
  mornings = [(6, "06,0"), (9, "09,0"), (20, "09,0"), (21, "21,0"), (22, "09,0")]
  expect missed_after(mornings.map(((day, check)) => (day, checked(check)))) == 34
}

test "days before a check needn't have weather, and those that had it still count" {
  var files = checked("13,0")
  files.weather = weather_header + "2026-07-13,forecast,0,2\n2026-07-14,forecast,0,2\n"
  expect missed_after([(8, checked("06,0")), (13, files), (13, files), (14, files)]) == 10
}

test "rows from before a check and the week aren't refused, or counted twice" {
  rows = "2026-07-11 22:00,A,12\n2026-07-11 22:00,A,12\n2026-07-11 23:00,Gone,40"
  expect missed_after([(6, checked("06,0")), (13, checked("13,0", rows))]) == 14
}

test "a new check keeps the missed drying that older memory had settled" {
  saved = `{"planned_on":"2026-07-13","open_from":"2026-07-06","settled":{"A":{"mm":0,"unmet":30}}}`
  expect plan(checked("13,0"), morning_of(13), memory.parse(saved)).standings[0].outlook.unmet == 46
}

// Watering before the hours open. It's logged some mornings later, and after some more its minutes
// are corrected, or its row is deleted.
data ValveTest { minutes: Amount, log_lag: Lag, corrected: Amount?, correction_lag: Lag }

fn ValveTest.logged_after(self, mornings: Int) -> Amount? {
  if mornings < @log_lag { return none }
  if mornings <= @log_lag + @correction_lag { @minutes } else { @corrected }
}

table Opening | clock: Str {
  evening     | "20:00"
  late        | "22:00"
  small_hours | "02:00"
}

// One day of a crew that tests its valve, and reports the scheduled runs late.
data Shift {
  opening: Opening,
  morning_test: ValveTest,  // At 07:00, so it may be logged before that day's plan.
  last_test: ValveTest,
  spare_minutes: Lag,     // Between the end of the last test and the opening.
  report_lags: [Lag; 3],  // The scheduled runs take these in turn.
  is_stuck: Bool,         // The scheduled runs don't happen, and are logged as 0 minutes.
}

test "whatever is tested before the hours open, just the unreported runs are held" (
  shifts: [Shift; 7],
  is_slope: Bool,
) {
  var plans = List<Plan>(), before: Memory? = none
  for today, current in shifts {
    var rows = List<(Moment, Int)>(), holds = List<allowance.Hold>()
    for day, shift in shifts[..today + 1] {
      if shift.morning_test.logged_after(today - day) is some(minutes) {
        rows.push((morning_of(6 + day).now - 1h, minutes))
      }
    }

    for day, earlier in plans {
      shift = shifts[day]
      mornings = today - day - 1
      if shift.last_test.logged_after(mornings) is some(minutes) {
        longest = max(shift.last_test.minutes, shift.last_test.corrected else 0)
        rows.push((earlier.night.opens - 1m * max(longest + shift.spare_minutes, 1), minutes))
      }

      // A row from before the plan that gives way to one of the same minutes has been corrected.
      cycles = earlier.schedule.cycles
      morning = shift.morning_test
      is_gone = morning.log_lag == 0 and morning.logged_after(today - day) is none
      var missing = 0, is_moved = false
      for at, cycle in cycles {
        if mornings >= shift.report_lags[at % 3] {
          minutes = if shift.is_stuck { 0 } else { cycle.minutes }
          rows.push((earlier.night.opens + 1m * cycle.start, minutes))
          if is_gone and minutes == morning.minutes { is_moved = true }
        } else {
          missing += 1
        }
      }

      // A slope's longest runs are its first ones.
      if is_moved { missing += 1 }
      if missing > 0 {
        minutes = cycles[..missing].sum(cycle => cycle.minutes)
        holds.push(allowance.Hold { night: july(6 + day), zone: "A", rows: missing, minutes })
      }
    }

    var files = one_lawn(rows.map(((start, minutes)) => "{start},A,{minutes}\n").join(""))
    files.park = Settings {
      ..with_allowance(2000),
      hours: between(current.opening.clock, "06:00"),
    }.file_text()

    soak = if is_slope { "8,30" } else { "," }
    files.zones = zones_header + "A,20,30,10,400,{soak},,,2026-07-06,10"

    made = plan(files, morning_of(6 + today), before, forget_runs: true)
    used = 10 * rows.sum(row => row.1)
    held = 10 * holds.sum(hold => hold.minutes)
    expect made.allowance.holds == holds
    expect (made.allowance.used, made.allowance.held) == (used, held)
    expect made.schedule.liters() <= max(2000 - used - held, 0)
    before = reloaded(made)
    plans.push(made)
  }
}

// Lawns like `one_lawn`'s, with a letter for each name. On Monday each wants 240 liters of the 500.
fn lawns(names: Str, runs: Str = "") -> Files {
  rows = names.char_list().map(name => "{name},20,30,10,100,,,,,2026-07-06,10\n")
  Files { ..one_lawn(runs), zones: zones_header + rows.join("") }
}

test "a zone that was scheduled this week can't be renamed or removed" {
  monday = plan(lawns("AB"), morning_of(6))
  expect plan(
    lawns(each("B", "CB")),
    morning_of(each(7, 12)),
    monday.memory,
    each(false, true),
  ) fails Problem { file: "zones.csv", .. }
}

test "removing a zone along with its runs doesn't give its water back" {
  monday = plan(lawns("AB"), morning_of(6))
  tuesday = plan(lawns("AB", "2026-07-06 22:00,A,24"), morning_of(7), monday.memory)
  expect plan(lawns("B"), morning_of(7), tuesday.memory, forget_runs: true) fails Problem {
    file: "zones.csv",
    ..,
  }
}

test "a zone can be renamed or removed on the first day of a week" {
  names = each("B", "CB")
  monday = plan(lawns("AB"), morning_of(6))
  made = plan(lawns(names), morning_of(each(6, 13)), monday.memory)
  expect made.schedule.grants.map(grant => grant.zone.name).join("") == names
  expect made.allowance.left() == 500
}

test "a zone that got no water this week can be removed, and the others' stays held" {
  monday = plan(lawns("ABCD"), morning_of(6))
  expect monday.schedule.grants.map(grant => grant.minutes) == [24, 24, 2, 0]
  expect plan(lawns("ABC"), morning_of(7), monday.memory).allowance.held == 500
}

test "a renamed zone starts again from its check, with the runs that have its new name" {
  runs = "2026-07-12 22:00,A,40\n2026-07-12 23:00,B,36"
  before = plan(lawns("AB", runs), morning_of(20)).memory
  expect plan(lawns("CB", runs), morning_of(20), before) fails Problem {
    message: "there's no zone A",
    ..,
  }

  renamed = plan(lawns("CB", runs.replace("A", "C")), morning_of(20), before)
  expect renamed.standings.map(each => each.mm) == [6, 4]
  expect renamed.memory.settled.keys() == ["C", "B"]
  expect plan(lawns("CB"), morning_of(20), before).standings.map(each => each.mm) == [0, 4]
}

test "a removed zone's soil is forgotten, and its settled runs can stay in the log" {
  runs = "2026-07-12 22:00,A,40\n2026-07-12 23:00,B,36"
  before = plan(lawns("AB", runs), morning_of(20)).memory
  made = plan(lawns("B", runs), morning_of(20), before)
  expect made.standings.map(each => each.mm) == [4]
  expect made.memory.settled.keys() == ["B"]
}

test "moving the start of the week keeps every unreported night in it held" {
  tuesday = plan(one_lawn(), morning_of(7))
  monday = plan(one_lawn(), morning_of(13), tuesday.memory)
  expect (tuesday.schedule.liters(), monday.allowance.held) == (280, 0)

  moved = one_lawn(settings: Settings { ..small_park, week_starts: :tuesday })
  expect plan(moved, morning_of(13), monday.memory).allowance.held == 280
  expect plan(moved, morning_of(14), monday.memory).memory.bookings.map(booking => booking.night)
    == [july(13), july(14)]
}

table Plot | flow: Int | soak: Str {
  lawn     | 30        | ","
  bank     | 10        | "8,30"
  verge    | 7         | ","
}

type Edit = remove(Plot) | rename(Plot)

// One morning of a crew that follows every schedule, reports it late, and tries to edit zones.csv.
data Round { edit_tried: Edit?, report_lags: [Lag; 3], is_skipped: Bool }

data Watering { day: Int, logged_on: Int, start: Moment, zone: Text, minutes: Int, liters: Int }

// The log has only the rows of zones that are listed, as it must for a plan to be made.
fn park_with(
  plots: Map<Plot, Text>,
  watered: [Watering],
  day: Int,
  first: calendar.Weekday,
) -> Files {
  settings = Settings { ..with_allowance(4000), week_starts: first }
  var files = Files { ..one_lawn(settings: settings), zones: zones_header }
  for plot, name in plots {
    files.zones.add("{name},20,30,{plot.flow},300,{plot.soak},,,2026-07-06,10\n")
    for run in watered.filter(each => each.zone == name and each.logged_on <= day) {
      files.runs.add("{run.start},{name},{run.minutes}\n")
    }
  }

  files
}

// That's the logged runs, and one of its zone's longest that night for each run that isn't logged.
fn liters_to_charge(watered: [Watering], today: Int) -> Int {
  var liters = watered.filter(run => run.logged_on <= today).sum(run => run.liters)
  for _, own in watered.group_by(run => "{run.day} {run.zone}") {
    missing = own.count(run => run.logged_on > today)
    liters += own.map(run => run.liters).sorted().last_items(missing).sum()
  }

  liters
}

test "however zones are renamed or removed, all of the week's water is counted once" (
  rounds: [Round; 12],
  first: calendar.Weekday,
) {
  var plots = Map<Plot, Text>(), watered = List<Watering>(), before: Memory? = none
  for plot in Plot.all { plots[plot] = plot.name }
  for day, round in rounds {
    if round.is_skipped { continue }

    // Day 0 is a Monday.
    this_week = watered.filter(run => run.day >= day - (day + 7 - Int(first)) % 7)
    var edited = copy plots
    match round.edit_tried {
      some(:remove(plot)) => _ = edited.swap_remove(plot)
      some(:rename(plot)) => edited[plot] = "{plot.name} {day}"
      none => {}
    }

    when = morning_of(6 + day)
    if this_week.all(run => edited.values().has(run.zone)) {
      plots = edited
    } else {
      refused = park_with(edited, watered, day, first)
      expect plan(refused, when, before, forget_runs: true) fails Problem { file: "zones.csv", .. }
    }

    made = plan(park_with(plots, watered, day, first), when, before, forget_runs: true)
    var liters = this_week.sum(run => run.liters)
    expect made.allowance.used + made.allowance.held == liters_to_charge(this_week, day)
    for at, cycle in made.schedule.cycles {
      zone = made.schedule.grants[cycle.request].zone
      liters += cycle.minutes * zone.liters_per_minute
      watered.push(Watering {
        day,
        logged_on: day + 1 + round.report_lags[at % 3],
        start: made.night.opens + 1m * cycle.start,
        zone: zone.name,
        minutes: cycle.minutes,
        liters: cycle.minutes * zone.liters_per_minute,
      })
    }

    expect liters <= 4000
    before = reloaded(made)
  }
}

test "a run can't leave the log until its night is settled" {
  files = one_lawn("2026-07-06 22:00,A,24")
  expect plan(one_lawn(), morning_of(14), plan(files, morning_of(13)).memory) fails Problem {
    file: "runs.csv",
    ..,
  }

  expect plan(one_lawn(), morning_of(14), plan(files, morning_of(14)).memory) succeeds
}

test "a run from before a new check of the soil is neither credited nor missed" {
  var files = one_lawn("2026-07-12 22:00,A,24")
  before = plan(files, morning_of(13)).memory
  files.zones = files.zones.replace("2026-07-06,10", "2026-07-13,7")
  expect plan(files, morning_of(14), before).standings[0].mm == 5
}

test "revised drying is shown as a correction, but today's weather isn't" {
  before = plan(one_lawn(), morning_of(7)).memory
  made =
    plan(one_lawn(weather: "2026-07-06,measured,,5\n2026-07-07,measured,9,"), morning_of(7), before)
  expect made.revisions.map(each => (each.date, each.quantity)) == [(july(6), :drying)]
  shown = made.standings[0]
  expect (shown.correction, shown.mm, shown.outlook.mm) == (-3, 5, 12)
}

test "a later closing doesn't turn the next morning's valve test into the night's report" {
  monday = plan(one_lawn(), morning_of(6))
  moved = one_lawn("2026-07-07 07:00,A,2", settings: with_hours("22:00", "08:00"))
  week = plan(moved, morning_of(7), monday.memory).allowance
  expect (week.used, week.held) == (20, 240)
}

test "an earlier closing doesn't move a scheduled run to the next night, or the next week" {
  sunday = plan(one_lawn(settings: with_hours("04:00", "06:00")), morning_of(12))
  moved = one_lawn("2026-07-13 04:00,A,40", settings: with_hours("22:00", "04:00"))
  monday = plan(moved, morning_of(13), sunday.memory)
  expect (monday.standings[0].mm, monday.allowance.used) == (20, 0)
}

test "after a night with no plan, a run goes by the hours of the next one" {
  monday = plan(one_lawn(), morning_of(13))
  moved = one_lawn("2026-07-13 07:00,A,2", settings: with_hours("22:00", "08:00"))
  expect plan(moved, morning_of(14), monday.memory).allowance.used == 20
}

test "hours are remembered back to the last settled night" {
  var before = plan(one_lawn(), morning_of(6)).memory
  for day in [7, 15] { before = plan(one_lawn(), morning_of(day), before).memory }
  expect (before.open_from, before.planned_hours.keys()) == (july(8), [july(7), july(15)])
}

// `next_day_from` is the first hour of the next day that isn't part of the night.
table Permit | from: Str | until: Str | next_day_from: Int {
  evening    | "18:00"   | "23:00"    | 0
  short      | "22:00"   | "03:00"    | 3
  usual      | "22:00"   | "06:00"    | 6
  dawn       | "04:00"   | "08:00"    | 8
}

// One day of a park whose hours keep changing. The crew follows the schedule, and tests the valve
// the next day, `test_wait` hours after the night is over.
data Spell { permit: Permit, report_lag: Lag, test_wait: Lag, test_lag: Lag }

test "however the hours change, each run counts under the night that it would have on time" (
  spells: [Spell; 12],
) {
  var watered = List<Watering>(), tested = List<Watering>(), before: Memory? = none
  for day, spell in spells {
    logged = (watered + tested).filter(run => run.logged_on <= day)
    rows = logged.map(run => "{run.start},A,{run.minutes}\n").join("")
    var files = one_lawn(rows, settings: with_hours(spell.permit.from, spell.permit.until))
    files.zones = zones_header + "A,100,60,1,100,1,70,,,2026-07-06,30"
    made = plan(files, morning_of(6 + day), before)

    // Day 0 is a Monday, and this soil never fills or empties.
    expect made.allowance.used == logged.count(run => run.day / 7 == day / 7)
    expect made.allowance.held
      == watered.count(run => run.day / 7 == day / 7 and run.logged_on > day)
    expect made.standings[0].mm.units
      == 100 * (30 - 2 * day + logged.filter(run => run.day < day).sum(run => run.minutes))

    for cycle in made.schedule.cycles {
      start = made.night.opens + 1m * cycle.start
      watered.push(one_minute(start, day, logged_on: day + 1 + spell.report_lag))
    }

    start =
      new_york().start_of_day(july(7 + day)) + 1h * (spell.permit.next_day_from + spell.test_wait)
    tested.push(one_minute(start, day + 1, logged_on: day + 2 + spell.test_lag))
    before = reloaded(made)
  }
}

fn one_minute(start: Moment, day: Int, logged_on: Int) -> Watering {
  Watering { day, logged_on, start, zone: "A", minutes: 1, liters: 1 }
}

type HalfHour = Int where 0 <= it < 48
type HalfHours = Int where 1 <= it < 48

fn half_hour(count: Int) -> Text {
  "{(count % 48 / 2).zero_pad(2)}:{if count % 2 == 0 { "00" } else { "30" }}"
}

// One day of a park whose hours may be any at all.
data Term { from: HalfHour, length: HalfHours, report_lag: Lag, is_skipped: Bool }

test "whatever the hours change to, a run that's logged as printed counts for its own night" (
  terms: [Term; 7],
) {
  // These weeks begin on a Wednesday, and the clocks change in two of them.
  (month, day_of_month) = each((7, 8), (3, 4), (10, 28))
  first = Date.of(2026, month, day_of_month) else panic("that's not a date")
  var watered = List<Watering>(), before: Memory? = none
  for day, term in terms {
    if term.is_skipped { continue }
    today = days_after(first, day)
    now = new_york().start_of_day(today) + 8h
    logged = watered.filter(run => run.logged_on <= day and run.start < now)

    // This slope is never full or empty, and runs for a minute in each half hour of the night.
    files = Files {
      park: with_hours(half_hour(term.from), half_hour(term.from + term.length)).file_text(),
      zones: zones_header + "A,1000,60,1,100,1,29,,,{first},100",
      weather: weather_header + first.through(today).map(date => "{date},forecast,0,0\n").join(""),
      runs: runs_header + logged.map(run => "{run.start},A,1\n").join(""),
    }

    made = plan(files, When { today, now, time_zone: new_york() }, before)
    for run in logged {
      expect made.memory.counted.get(runs.RunId { zone: "A", start: run.start })
        == days_after(first, run.day)
    }

    expect made.standings[0].mm.units == 100 * (100 + logged.size)
    expect made.allowance.used + made.allowance.held
      == watered.count(run => (run.day < 5) == (day < 5))
    for cycle in made.schedule.cycles {
      watered.push(one_minute(made.night.opens + 1m * cycle.start, day, day + 1 + term.report_lag))
    }

    before = made.memory
  }
}

// Monday's plan has 24 minutes at 22:00. Says if another can be saved that many minutes later.
fn can_plan_again(minutes: Int, runs: Str, rain: Int) -> Bool {
  first = plan(one_lawn(), morning_of(6))
  now = first.night.opens + 1m * minutes
  files = one_lawn(runs, "2026-07-06,forecast,{rain},2")
  _ = plan(files, When { ..morning_of(6), now, saved_at: now }, first.memory) catch Problem {
    file: "runs.csv",
    line: none,
    ..,
  } {
    return false
  }

  true
}

test can_plan_again {
  -1, "", 6                      => true
  0, "", 6                       => false
  0, "", 1                       => false
  0, "", 0                       => true
  30, "2026-07-06 14:00,A,24", 6 => false
  30, "2026-07-06 22:00,A,24", 6 => true
  30, "2026-07-06 22:00,A,0", 6  => true
  10_079, "", 6                  => false
  10_080, "", 6                  => true
}

test "a slope that has just been watered soaks before its first scheduled run" {
  bank = zones_header + "A,20,30,10,100,8,30,,,2026-07-06,4"
  files = Files { ..one_lawn("2026-07-06 21:45,A,8"), zones: bank }
  made = plan(files, When { ..morning_of(6), now: morning_of(6).now + 13h + 55m })
  expect made.schedule.cycles[0].start == 23
}

test "a long pause reaches into the next night, and other zones run meanwhile" {
  (minutes, starts) = each((8, [(1, 0), (0, 28)]), (0, [(0, 0), (1, 8)]))
  listed = zones_header + "A,20,30,10,100,8,1440,,,2026-07-06,4\nB,20,30,10,100,,,,,2026-07-06,12"
  made = plan(Files { ..one_lawn("2026-07-06 22:20,A,{minutes}"), zones: listed }, morning_of(7))
  expect made.schedule.cycles.map(cycle => (Int(cycle.request), Int(cycle.start))) == starts
}

type Nozzle = Int where 1 <= it <= 30

// One day of a crew that keeps changing nozzles. It tests each valve at 14:00 and logs that by the
// next morning. It follows the schedule, and logs that late.
data Refit {
  flows: [Nozzle; 3],
  mistyped: [Nozzle; 3]?,  // A first plan is saved with these.
  report_lag: Lag,
  is_skipped: Bool,
}

fn park_with_flows(plots: [Plot], flows: [Nozzle], logged: [Watering]) -> Files {
  var files = one_lawn(logged.map(run => "{run.start},{run.zone},{run.minutes}\n").join(""))
  files.park = with_allowance(4000).file_text()
  files.zones = zones_header
  for at, plot in plots {
    files.zones.add("{plot.name},20,30,{flows[at]},300,{plot.soak},,,2026-07-06,10\n")
  }

  files
}

test "however flows change, no planned night is charged less than it really drew" (
  refits: [Refit; 10],
  verge_from: Lag,
) {
  var watered = List<Watering>(), before: Memory? = none
  for day, refit in refits {
    plots = Plot.all.first_items(if day < verge_from { 2 } else { 3 })
    when = morning_of(6 + day)
    var ran = plots.map(plot => (plot, when.now + 6h, 1, 0))
    if not refit.is_skipped {
      logged = watered.filter(run => run.logged_on <= day)
      if refit.mistyped is some(wrong) {
        before = plan(park_with_flows(plots, wrong, logged), when, before).memory
      }

      // Day 0 is a Monday.
      var used = 0, held = 0, really_drawn = 0
      for run in watered.filter(each => each.day / 7 == day / 7) {
        known = if refits[run.day].is_skipped { 0 } else { run.liters }
        charged = max(known, run.minutes * refit.flows[Int(plot_named(run.zone))])
        if run.logged_on <= day { used += charged } else { held += charged }
        really_drawn += known
      }

      made = plan(park_with_flows(plots, refit.flows, logged), when, before)
      expect made.schedule.liters() <= max(4000 - really_drawn, 0)
      expect (made.allowance.used, made.allowance.held) == (used, held)
      before = reloaded(made)
      for cycle in made.schedule.cycles {
        plot = plot_named(made.schedule.grants[cycle.request].zone.name)
        ran.push((plot, made.night.opens + 1m * cycle.start, cycle.minutes, refit.report_lag))
      }
    }

    for (plot, start, minutes, lag) in ran {
      logged_on = day + 1 + lag
      liters = minutes * refit.flows[Int(plot)]
      watered.push(Watering { day, logged_on, start, zone: plot.name, minutes, liters })
    }
  }
}

fn plot_named(name: Str) -> Plot { Plot.from_name(name) else panic("there's no such plot") }

test "a night from older memory goes by the present flow" {
  halved = Files { ..one_lawn(), zones: one_lawn().zones.replace("30,10", "15,5") }
  expect plan(halved, morning_of(7), memory.parse(older_memory)).allowance.held == 120
}

test "a night keeps its flows for as long as any week could include it" {
  tuesday = plan(one_lawn(), morning_of(7))
  monday = plan(one_lawn(), morning_of(13), tuesday.memory)
  var moved = one_lawn(settings: Settings { ..small_park, week_starts: :tuesday })
  moved.zones = moved.zones.replace("30,10", "15,5")
  expect plan(moved, morning_of(13), monday.memory).allowance.held == 280
  expect plan(moved, morning_of(14), monday.memory).memory.planned_flows.keys()
    == [july(13), july(14)]
}

type Limit = Int where 4 <= it <= 20

// How long a scheduled run really took, and how many mornings late it's logged.
data Outcome { minutes: Amount, lag: Lag }

// One day on a slope whose limit keeps changing. Its scheduled runs take the outcomes in turn.
data Stint { limit: Limit, outcomes: [Outcome; 4] }

fn slope_with(limit: Int, rows: [(Moment, Int)]) -> Files {
  var files = one_lawn(rows.map(((start, minutes)) => "{start},A,{minutes}\n").join(""))
  files.park = with_allowance(2000).file_text()
  files.zones = zones_header + "A,20,30,10,400,{limit},30,,,2026-07-06,10"
  files
}

test "however long the logged runs took, what's held covers the missing ones" (stints: [Stint; 7]) {
  var plans = List<Plan>(), before: Memory? = none
  for today, current in stints {
    var rows = List<(Moment, Int)>(), holds = List<allowance.Hold>(), missing_minutes = 0
    for day, earlier in plans {
      var hold = allowance.Hold { night: july(6 + day), zone: "A", rows: 0, minutes: 0 }
      for at, cycle in earlier.schedule.cycles {
        outcome = stints[day].outcomes[at % 4]
        if day + outcome.lag < today {
          rows.push((earlier.night.opens + 1m * cycle.start, outcome.minutes))
        } else {
          missing_minutes += cycle.minutes

          // A slope's longest runs are its first ones.
          hold.minutes += earlier.schedule.cycles[hold.rows].minutes
          hold.rows += 1
        }
      }

      if hold.rows > 0 { holds.push(hold) }
    }

    made = plan(slope_with(current.limit, rows), morning_of(6 + today), before)
    expect made.allowance.held >= 10 * missing_minutes
    expect made.schedule.liters() <= max(2000 - 10 * (rows.sum(row => row.1) + missing_minutes), 0)
    expect made.allowance.holds == holds
    before = reloaded(made)
    plans.push(made)
  }
}

// A short run that starts between 21:50 and 22:15, so it may be early or not.
data Extra { start: Amount, minutes: Lag }

fn Extra.is_early(self) -> Bool { @start < 10 and @start + @minutes <= 10 }

fn Extra.row(self) -> (Moment, Int) { (morning_of(6).now + 13h + 1m * (50 + @start), @minutes) }

test "however a row from before the plan is corrected, each run still needs a row of its own" (
  first: Extra,
  drawn: Extra,
  reported: Lag,
) {
  late = late_on_monday()
  monday = plan(slope_with(15, [first.row()]), late)
  cycles = monday.schedule.cycles
  expect cycles.size == 3

  // An early row that keeps neither its start nor its minutes is a deleted row and a new one.
  is_moved = drawn.start != first.start
  corrected = if is_moved and first.is_early() {
    Extra { ..first, start: drawn.start }
  } else {
    drawn
  }

  var rows: List<(Moment, Int)> = [corrected.row()]
  for at in 0..reported { rows.push((late.now + 1h * at, 15)) }

  // Nor can a new early row release anything by passing for one that was in the hours.
  has_left_the_hours = is_moved and corrected.is_early() and not first.is_early()
  missing = if has_left_the_hours { 4 - reported } else { 3 - reported }
  tuesday = plan(slope_with(15, rows), morning_of(7), monday.memory, forget_runs: true)
  expect tuesday.allowance.held == 10 * cycles.first_items(missing).sum(cycle => cycle.minutes)
}

test "after a row from before the plan is corrected, one more of 0 minutes releases the run" {
  (first, corrected) = each(("22:00,A,5", "22:00,A,36"), ("10:30,A,5", "22:30,A,5"))
  released = "2026-07-06 {corrected}\n2026-07-06 23:00,A,0"
  expect held_after_correction("2026-07-06 {first}", released) == 0
}

// Monday's memory of three runs of 8 minutes, as it was saved before bookings had their lengths.
const memory_without_lengths: Text =
  older_memory.replace(`"rows":1`, `"opens":"2026-07-07T02:00:00.000Z","rows":3`)

test "a night that was saved without its lengths holds the minutes that the log lacks" {
  (minutes, held) = each((0, 240), (8, 160), (24, 0))
  files = one_lawn("2026-07-06 22:00,A,{minutes}")
  expect plan(files, morning_of(7), memory.parse(memory_without_lengths)).allowance.held == held
}

test "once the hours have opened, the same runs can be planned again, but not other lengths" {
  bank = Files { ..one_lawn(), zones: zones_header + "A,20,30,10,100,8,30,,,2026-07-06,10" }
  now = morning_of(6).now + 15h
  late = When { ..morning_of(6), now, saved_at: now }
  again = plan(bank, late, memory.parse(memory_without_lengths)).memory
  expect again.bookings == plan(bank, morning_of(6)).memory.bookings

  longer = Files { ..bank, zones: bank.zones.replace(",8,", ",9,") }
  expect plan(longer, late, again) fails Problem { file: "runs.csv", line: none, .. }
}

// Late on Monday, a plan is made with one run of A logged, and gives B 24 minutes. Returns the
// minutes held for B on Tuesday, with this log.
fn held_for_the_other_zone(corrected: Str) -> Int {
  late = late_on_monday()
  monday = plan(lawns("AB", "2026-07-06 22:00,A,5"), late)
  tuesday = plan(lawns("AB", corrected), morning_of(7), monday.memory, forget_runs: true)
  tuesday.allowance.holds.filter(hold => hold.zone == "B").sum(hold => hold.minutes)
}

test held_for_the_other_zone {
  "2026-07-06 22:00,B,5"                       => 24
  "2026-07-06 22:00,B,5\n2026-07-06 23:00,B,0" => 0
  "2026-07-06 22:00,A,5\n2026-07-06 22:00,B,5" => 0
  "2026-07-06 22:00,B,24"                      => 0
}

test "whichever zone a row from before the plan is moved to, the whole schedule stays held" (
  extra: Extra,
  from: Plot,
  to: Plot,
) {
  (start, minutes) = extra.row()
  var files = park_with_flows(Plot.all, [30, 10, 7], [])
  files.runs.add("{start},{from.name},{minutes}")
  monday = plan(files, late_on_monday())

  files.runs = files.runs.replace(from.name, to.name)
  var before = monday.memory, scheduled = monday.schedule.liters()
  for day in 7..=12 {
    made = plan(files, morning_of(day), before, forget_runs: true)
    expect made.allowance.held == scheduled
    scheduled += made.schedule.liters()
    before = reloaded(made)
  }
}
