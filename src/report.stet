// Prints a morning's plan for the crew.
import unicode
import ./calendar { TimeZone }
import ./morning { Plan, Standing }
import ./needs
import ./schedule { Schedule, Shortage }
import ./soil { Mm }
import ./weather { Reading }

pub fn text(plan: Plan, time_zone: TimeZone) -> Text {
  claim before cycle_rows(schedule, opens, _, clocks) {
    schedule == plan.schedule and opens == plan.night.opens and identical(clocks, time_zone)
  }

  sections = [
    heading(plan),
    weather_notes(plan),
    soil_table(plan),
    night_table(plan, time_zone),
    week_table(plan),
    holds_table(plan),
  ]
  sections.filter(section => not section.is_empty()).join("\n")
}

fn heading(plan: Plan) -> Text {
  day = plan.today
  "Plan for {day.date}: rain {amount(day.rain)}, drying {amount(day.drying)}\n"
    + "Days before {plan.memory.open_from} are settled, and changes to them no longer count.\n"
}

fn amount(reading: Reading) -> Text { "{reading.mm} mm {reading.source.name}" }

fn weather_notes(plan: Plan) -> Text {
  var notes = ""
  for change in plan.revisions {
    notes.add("Replayed {change.date}: {change.quantity.name} was {amount(change.was)}, ")
    notes.add("now {amount(change.now)}\n")
  }

  unmeasured = plan.memory.weather_used
    .filter(day => day.date < plan.today.date and day.rain.source == :forecast)
    .map(day => "{day.date}")
  if not unmeasured.is_empty() {
    notes.add("Rain not measured yet: {unmeasured.join(", ")}\n")
  }

  notes
}

fn soil_table(plan: Plan) -> Text {
  var headings: List<Text> = ["Zone", "Capacity", "Corrected", "Now", "Tomorrow"]
  if plan.coming.closed_days > 0 { headings.push("Lowest") }
  var rows: List<List<Text>> = [headings + ["Tonight"]]
  for standing in plan.standings {
    zone = standing.outlook.zone
    var row: List<Text> = [
      if zone.is_young(plan.today.date) { "{zone.name} (young)" } else { zone.name },
      "{zone.capacity_mm}",
      signed(standing.correction),
      "{standing.mm}",
      "{standing.outlook.mm}",
    ]
    if standing.outlook.lowest is some(lowest) { row.push("{lowest}") }
    rows.push(row + [decision(plan, standing)])
  }

  sides = List.filled_by(headings.size, at => if at == 0 { unicode.Align.left } else { :right })
  "Soil water in mm, now and tomorrow morning if left unwatered\n"
    + unicode.format_table(rows, sides)
}

fn signed(change: Mm) -> Text {
  if change > 0 { "+{change}" } else if change < 0 { "{change}" } else { "" }
}

fn decision(plan: Plan, standing: Standing) -> Text {
  zone = standing.outlook.zone
  if zone.is_off(plan.today.date) { return "off" }
  if plan.is_closed { return "closed" }
  if needs.waits_for_rain(standing.outlook, plan.today.date) { return "waits for rain" }
  at = plan.requests.find_where(request => request.zone.name == zone.name) else return "can wait"
  granted = plan.schedule.grants[at].minutes
  shortage = plan.schedule.shortages[at] else return "{granted} min"
  "{granted} of {plan.requests[at].minutes} min, {reason(shortage)}"
}

table reason(shortage: Shortage) -> Str {
  :allowance => "out of allowance"
  :reserve   => "rest reserved"
  :time      => "out of time"
}

fn night_table(plan: Plan, time_zone: TimeZone) -> Text {
  if plan.is_closed { return "No watering tonight: the night is closed.\n" }
  if plan.schedule.cycles.is_empty() { return "No watering tonight.\n" }

  opens = plan.night.opens
  closes = opens + 1m * plan.night.minutes
  clock = if needs_abbreviation(opens, closes, time_zone) { "%H:%M %Z" } else { "%H:%M" }
  var rows: List<List<Text>> = [["Start", "End", "Zone", "Minutes", "Liters"]]
  rows.append(cycle_rows(plan.schedule, opens, clock, time_zone))
  "Tonight, between {time_zone.format("%a {clock}", opens)} "
    + "and {time_zone.format("%a {clock}", closes)}\n"
    + unicode.format_table(rows, [:left, :left, :left, :right, :right])
}

// The clocks may change during the night, or repeat an hour that only one end of it reaches into.
fn needs_abbreviation(opens: Moment, closes: Moment, time_zone: TimeZone) -> Bool {
  time_zone.offset_at(opens) != time_zone.offset_at(closes)
    or [opens, closes].any(end => time_zone.to_moment(time_zone.to_local(end)) is :ambiguous(..))
}

fn cycle_rows(
  schedule: Schedule,
  opens: Moment,
  clock: Str,
  time_zone: TimeZone,
) -> List<List<Text>> {
  claim result.size == schedule.cycles.size
  claim every at, row in result { shows_cycle(row, schedule, at, opens, clock, time_zone) }

  cycles = schedule.cycles
  var rows = List<List<Text>>()
  for at, cycle in cycles {
    invariant rows.size == at
      and every i, row in rows { shows_cycle(row, schedule, i, opens, clock, time_zone) }

    zone = schedule.grants[cycle.request].zone
    var row: List<Text> = [
      time_zone.format(clock, opens + 1m * cycle.start),
      time_zone.format(clock, opens + 1m * cycle.end()),
      zone.name,
      "{cycle.minutes}",
      (cycle.minutes * zone.liters_per_minute).with_commas(),
    ]
    if cycles[at + 1..].first_where(later => later.request == cycle.request) is some(next) {
      row.push("then soaks {next.start - cycle.end()} min")
    }

    rows.push(row)
  }

  rows
}

spec fn shows_cycle(
  row: [Text],
  schedule: Schedule,
  at: Int,
  opens: Moment,
  clock: Str,
  time_zone: TimeZone,
) -> Bool {
  schedule.cycles.get(at) is some(cycle)
    and row.size >= 4
    and row[0] == time_zone.format(clock, opens + 1m * cycle.start)
    and row[1] == time_zone.format(clock, opens + 1m * (cycle.start + cycle.minutes))
    and schedule.grants.get(cycle.request)?.zone.name == row[2]
    and row[3] == "{cycle.minutes}"
}

fn week_table(plan: Plan) -> Text {
  week = plan.allowance
  tonight = plan.schedule.liters()
  left = week.weekly - week.used - week.held - tonight
  rows: List<List<Text>> = [
    ["Allowed", week.weekly.with_commas()],
    ["Used", week.used.with_commas()],
    ["Held", week.held.with_commas()],
    ["Tonight", tonight.with_commas()],
    ["Left", left.with_commas()],
  ]
  "Liters for the week from {week.week_start}\n"
    + unicode.format_table(rows, [:left, :right])
    + reserve_line(min(plan.reserve, left))
}

fn reserve_line(liters: Int) -> Text {
  if liters <= 0 { return "" }
  "Reserved for young plantings: {liters.with_commas()} of what's left\n"
}

fn holds_table(plan: Plan) -> Text {
  if plan.allowance.holds.is_empty() { return "" }

  var rows: List<List<Text>> = [["Night", "Zone", "Runs", "Minutes"]]
  for hold in plan.allowance.holds {
    rows.push(["{hold.night}", hold.zone, "{hold.rows}", "{hold.minutes}"])
  }

  "Water is held for these until they're in runs.csv. Log 0 minutes for any that didn't run.\n"
    + unicode.format_table(rows, [:left, :left, :right, :right])
}
