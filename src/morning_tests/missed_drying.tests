// The drying that an empty zone has missed, which decides whose turn it is in a drought.
import ../inputs { Files }
import ../memory { Memory }
import ../morning { plan }
import ../samples { july, weather_header, zones_header }
import ../soil { Mm }
import ./scenes { Amount, Delay, Lag, lawns, morning_of, one_lawn, reloaded, with_allowance }

test "in a drought, empty zones take turns, however long the turns are" {
  var files = one_lawn(settings: with_allowance(each(400, 50)))
  var before: Memory? = none, watered = List<Text>()
  files.zones = zones_header
  for name in ["A", "B", "C", "D"] { files.zones.add("{name},20,30,10,300,,,,,2026-07-06,0\n") }
  for day in 6..=27 {
    made = plan(files, morning_of(day), before)
    for grant in made.schedule.grants.filter(each => each.minutes > 0) {
      files.runs.add("{july(day)} 22:00,{grant.zone.name},{grant.minutes}\n")
      watered.push(grant.zone.name)
    }

    before = reloaded(made)
  }

  expect watered.join("") == "ABCD"
}

// The lawn is empty from the 6th, so it misses 2 mm each day.
fn checked(check: Str, runs: Str = "") -> Files {
  Files { ..one_lawn(runs), zones: zones_header + "A,20,30,10,100,,,,,2026-07-{check}" }
}

// Plans each morning in turn. Returns the drying missed by the morning after the last.
fn missed_after(mornings: [(Int, Files)]) -> Mm {
  var before: Memory? = none, missed: Mm = 0
  for (day, files) in mornings {
    made = plan(files, morning_of(day), before)
    missed = made.standings[0].outlook.unmet
    before = reloaded(made)
  }

  missed
}

test "a check at half or more clears the missed drying, until it's corrected" {
  first = (6, checked("06,0"))
  expect missed_after([first, (10, checked("10,9.99"))]) == 8
  expect missed_after([first, (10, checked("10,10"))]) == 0
  expect missed_after([first, (10, checked("10,10")), (10, checked("10,0"))]) == 10
  expect missed_after([
    first,
    (10, checked("10,10")),
    (17, checked("10,10")),
    (17, checked("10,0")),
  ]) == 24
}

test "a zone that no saved plan has listed starts with no missed drying" {
  expect missed_after([(10, checked("10,0"))]) == 2
  expect missed_after([(6, lawns("B")), (13, checked("13,0"))]) == 2
}

test "undoing a check back to a settled one keeps the missed drying, once" {
  mornings = [(6, "06,0"), (9, "09,0"), (20, "09,0"), (21, "21,0"), (22, "09,0")]
  expect missed_after(mornings.map(((day, check)) => (day, checked(check)))) == 34
}

test "days before a check needn't have weather, and those that had it still count" {
  var files = checked("13,0")
  files.weather = weather_header + "2026-07-13,forecast,0,2\n2026-07-14,forecast,0,2\n"
  expect missed_after([(8, checked("06,0")), (13, files), (13, files), (14, files)]) == 10
}

test "rows from before a check and the week aren't refused, or counted twice" {
  rows = "2026-07-11 22:00,A,12\n2026-07-11 22:00,A,12\n2026-07-11 23:00,Gone,40"
  expect missed_after([(6, checked("06,0")), (13, checked("13,0", rows))]) == 14
}

test "a row of 0 from before a check and the week hides no run, and no overlap" {
  rows = each(
    "2026-07-11 22:00,A,0\n2026-07-11 22:00,A,12",
    "2026-07-11 22:00,A,12\n2026-07-11 22:05,A,0\n2026-07-11 22:11,A,12",
  )
  expect missed_after([(6, checked("06,0")), (13, checked("13,0", rows))]) == 14
}

test "a new check keeps the missed drying that older memory had settled" {
  saved = `{"planned_on":"2026-07-13","open_from":"2026-07-06","settled":{"A":{"mm":0,"unmet":30}}}`
  expect plan(checked("13,0"), morning_of(13), memory.parse(saved)).standings[0].outlook.unmet == 46
}

type Found = Int where 0 <= it <= 20
type Shower = Int where 0 <= it <= 12

// One day of a dry month, whose rain and watering are reported some mornings late. A check is
// entered that morning, and may be dated a little earlier, even in place of the last one.
data Visit { rain: Shower?, minutes: Amount?, delay: Delay, check: (Found, Lag)?, is_skipped: Bool }

// Returns the moisture and the missed drying on the morning after `today`, in half millimeters.
fn dried_out(visits: [Visit], checks: [Found?], today: Int) -> (Int, Int) {
  var halves = 0, missed = 0
  for day, visit in visits[..today + 1] {
    if checks[day] is some(found) { halves = 2 * found }
    if halves >= 20 { missed = 0 }

    is_known = day + visit.delay <= today
    evening = halves - 12 + if is_known { 2 * (visit.rain else 0) } else { 0 }
    missed += max(-evening, 0)
    halves = min(max(evening, 0) + if is_known { visit.minutes else 0 } else { 0 }, 40)
    if halves >= 20 { missed = 0 }
  }

  (halves, missed)
}

test "whenever the soil is checked, the drying missed since it was half full is kept" (
  visits: [Visit; 24],
) {
  var checks = List<Found?>.filled(24, none), last_check = "2026-07-06,0", before: Memory? = none
  for today, current in visits {
    if current.is_skipped and today > 0 { continue }
    if today > 0 and current.check is some((found, age)) {
      day = max(today - age, 0)
      for later in day..24 { checks[later] = none }
      checks[day] = found
      last_check = "{july(6 + day)},{found}"
    }

    // The rows of settled days are deleted.
    var files = Files { ..one_lawn(), weather: weather_header }
    files.zones = zones_header + "A,20,30,10,300,,,,,{last_check}"
    for day, visit in visits[..today + 1] {
      date = july(6 + day)
      if before is some(last) and date < last.open_from { continue }
      files.weather.add("{date},forecast,0,2\n")
      if day + visit.delay > today { continue }
      if visit.rain is some(rain) { files.weather.add("{date},measured,{rain},\n") }
      if visit.minutes is some(minutes) { files.runs.add("{date} 22:00,A,{minutes}\n") }
    }

    made = plan(files, morning_of(6 + today), before)
    (halves, missed) = dried_out(visits, checks, today)
    outlook = made.standings[0].outlook
    expect (outlook.mm.units, outlook.unmet.units) == (50 * halves, 50 * missed)
    before = reloaded(made)
  }
}
