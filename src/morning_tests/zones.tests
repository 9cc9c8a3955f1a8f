// Zones that are renamed or removed.
import ../calendar
import ../inputs { Files }
import ../memory { Memory }
import ../morning { plan }
import ../samples { Settings, zones_header }
import ../sheet { Problem }
import ./scenes { Lag, Plot, Watering, lawns, morning_of, one_lawn, reloaded, with_allowance }

test "a zone that was scheduled this week can't be renamed or removed" {
  monday = plan(lawns("AB"), morning_of(6))
  expect plan(
    lawns(each("B", "CB")),
    morning_of(each(7, 12)),
    monday.memory,
    each(false, true),
  ) fails Problem { file: "zones.csv", .. }
}

test "removing a zone along with its runs doesn't give its water back" {
  monday = plan(lawns("AB"), morning_of(6))
  tuesday = plan(lawns("AB", "2026-07-06 22:00,A,24"), morning_of(7), monday.memory)
  expect plan(lawns("B"), morning_of(7), tuesday.memory, forget_runs: true) fails Problem {
    file: "zones.csv",
    ..,
  }
}

test "a zone can be renamed or removed on the first day of a week" {
  names = each("B", "CB")
  monday = plan(lawns("AB"), morning_of(6))
  made = plan(lawns(names), morning_of(each(6, 13)), monday.memory)
  expect made.schedule.grants.map(grant => grant.zone.name).join("") == names
  expect made.allowance.left() == 500
}

test "a zone that got no water this week can be removed, and the others' stays held" {
  monday = plan(lawns("ABCD"), morning_of(6))
  expect monday.schedule.grants.map(grant => grant.minutes) == [24, 24, 2, 0]
  expect plan(lawns("ABC"), morning_of(7), monday.memory).allowance.held == 500
}

test "a renamed zone starts again from its check, with the runs that have its new name" {
  runs = "2026-07-12 22:00,A,40\n2026-07-12 23:00,B,36"
  before = plan(lawns("AB", runs), morning_of(20)).memory
  expect plan(lawns("CB", runs), morning_of(20), before) fails Problem {
    message: "there's no zone A",
    ..,
  }

  renamed = plan(lawns("CB", runs.replace("A", "C")), morning_of(20), before)
  expect renamed.standings.map(each => each.mm) == [6, 4]
  expect renamed.memory.settled.keys() == ["C", "B"]
  expect plan(lawns("CB"), morning_of(20), before).standings.map(each => each.mm) == [0, 4]
}

test "a removed zone's soil is forgotten, and its settled runs can stay in the log" {
  runs = "2026-07-12 22:00,A,40\n2026-07-12 23:00,B,36"
  before = plan(lawns("AB", runs), morning_of(20)).memory
  made = plan(lawns("B", runs), morning_of(20), before)
  expect made.standings.map(each => each.mm) == [4]
  expect made.memory.settled.keys() == ["B"]
}

type Edit = remove(Plot) | rename(Plot)

// One morning of a crew that follows every schedule, reports it late, and tries to edit zones.csv.
data Round { edit_tried: Edit?, report_lags: [Lag; 3], is_skipped: Bool }

// The log has only the rows of zones that are listed, as it must for a plan to be made.
fn park_with(
  plots: Map<Plot, Text>,
  watered: [Watering],
  day: Int,
  first: calendar.Weekday,
) -> Files {
  settings = Settings { ..with_allowance(4000), week_starts: first }
  var files = Files { ..one_lawn(settings: settings), zones: zones_header }
  for plot, name in plots {
    files.zones.add("{name},20,30,{plot.flow},300,{plot.soak},,,2026-07-06,10\n")
    for run in watered.filter(each => each.zone == name and each.logged_on <= day) {
      files.runs.add("{run.start},{name},{run.minutes}\n")
    }
  }

  files
}

// That's the logged runs, and one of its zone's longest that night for each run that isn't logged.
fn liters_to_charge(watered: [Watering], today: Int) -> Int {
  var liters = watered.filter(run => run.logged_on <= today).sum(run => run.liters)
  for _, own in watered.group_by(run => "{run.day} {run.zone}") {
    missing = own.count(run => run.logged_on > today)
    liters += own.map(run => run.liters).sorted().last_items(missing).sum()
  }

  liters
}

test "however zones are renamed or removed, all of the week's water is counted once" (
  rounds: [Round; 12],
  first: calendar.Weekday,
) {
  var plots = Map<Plot, Text>(), watered = List<Watering>(), before: Memory? = none
  for plot in Plot.all { plots[plot] = plot.name }
  for day, round in rounds {
    if round.is_skipped { continue }

    // Day 0 is a Monday.
    this_week = watered.filter(run => run.day >= day - (day + 7 - Int(first)) % 7)
    var edited = copy plots
    match round.edit_tried {
      some(:remove(plot)) => _ = edited.swap_remove(plot)
      some(:rename(plot)) => edited[plot] = "{plot.name} {day}"
      none => {}
    }

    when = morning_of(6 + day)
    if this_week.all(run => edited.values().has(run.zone)) {
      plots = edited
    } else {
      refused = park_with(edited, watered, day, first)
      expect plan(refused, when, before, forget_runs: true) fails Problem { file: "zones.csv", .. }
    }

    made = plan(park_with(plots, watered, day, first), when, before, forget_runs: true)
    var liters = this_week.sum(run => run.liters)
    expect made.allowance.used + made.allowance.held == liters_to_charge(this_week, day)
    for at, cycle in made.schedule.cycles {
      zone = made.schedule.grants[cycle.request].zone
      liters += cycle.minutes * zone.liters_per_minute
      watered.push(Watering {
        day,
        logged_on: day + 1 + round.report_lags[at % 3],
        start: made.night.opens + 1m * cycle.start,
        zone: zone.name,
        minutes: cycle.minutes,
        liters: cycle.minutes * zone.liters_per_minute,
      })
    }

    expect liters <= 4000
    before = reloaded(made)
  }
}
