// The log of what the sprinklers actually did.
import csv
import json { Json }
import time { Date }
import zone as clocks
import ./calendar { Hours, TimeZone }
import ./sheet { Problem, Row }
import ./zones { Name, Zone }

pub const file = "runs.csv"

pub type Minutes = Int where 0 <= it <= 1440

data Entry { start: Text, zone: Name, minutes: Minutes }
Entry is csv.Csv

// Only this module can make a Run, so a planned watering can't be mistaken for one.
pub type Run {
  pub readonly zone: Name,
  pub readonly start: Moment,
  pub readonly night: Date,
  pub readonly minutes: Minutes,
}

pub data RunId { zone: Text, start: Moment }
pub RunId is Json

pub fn Run.id(self) -> RunId { RunId { zone: @zone, start: @start } }

fn Run.end(self) -> Moment { @start + 1m * @minutes }

// The rows of runs.csv that still matter.
pub data Log {
  // The runs from `first_night` on. The moisture and the allowance go by these.
  recent: List<Run>,
  // The unsettled runs before those. A soil check has come after them, so they only bear on the
  // drying that a zone has missed, and none is refused.
  superseded: List<Run>,
}

// What a log is read against.
pub data Context {
  hours: Hours,
  time_zone: TimeZone,
  open_from: Date,    // The nights before this one are settled.
  first_night: Date,  // The first that the week, or any zone's replay, needs.
  tonight: Date,      // The night that's being planned, which may be over by `now`.
  now: Moment,
  // A run keeps the night that it was first counted under. Otherwise new permitted hours could move
  // it from a settled night to an open one, where it would be credited again.
  counted: Map<RunId, Date> = Map(),
  planned_hours: Map<Date, Hours> = Map(),
}

// A night closes when it was planned to. If it had no plan, the next night's hours stand in, or
// else the present ones.
fn Context.night_of(self, start: Moment) -> Date? {
  local = @time_zone.to_local(start)
  eve = try local.date.plus_days(-1)
  hours = @planned_hours.get(eve) else @planned_hours.get(local.date) else @hours
  hours.night_of(local)
}

pub fn parse(text: Str, zones: [Zone], context: Context) -> Log {
  // The recent runs are each row from the first night on, and nothing else.
  claim if succeeds {
    is_permutation(result.recent, recent_runs(sheet.rows<Entry>(file, text), context))
  }

  claim if succeeds {
    could_have_run(result.recent, zones, context.tonight, context.now)
      and has_no_repeats(result.recent)
  }

  names = Set.of(zones.map(zone => zone.name))
  var rows = List<Row<Run>>(), superseded = List<Run>()
  entries = sheet.rows<Entry>(file, text)
  for at, row in entries {
    invariant rows.map(each => each.value) == recent_runs(entries[..at], context)

    line = row.line
    run = read_run(row.value, context)
      else fail Problem { file, line, message: "start must be like 2026-07-06 22:30" }
    if run.night < context.first_night {
      if run.night >= context.open_from { superseded.push(run) }
      continue
    }

    if not names.has(run.zone) {
      fail Problem { file, line, message: "there's no zone {run.zone}" }
    }

    if run.end() > context.now or run.night > context.tonight {
      fail Problem { file, line, message: "this run can't have ended yet" }
    }

    rows.push(Row { line, value: run })
  }

  rows.sort_by(row => (row.value.zone[..], row.value.start))
  refuse_overlaps(rows)
  Log { recent: rows.map(row => row.value), superseded: without_overlaps(superseded) }
}

// Returns the runs that gave any water, apart from each that clashes with one before it.
fn without_overlaps(take runs: List<Run>) -> List<Run> {
  runs.retain(run => run.minutes > 0)
  runs.sort_by(run => (run.zone[..], run.start))
  var kept = List<Run>()
  for run in take runs {
    if kept.last() is some(last) and run.clashes_with(last) { continue }
    kept.push(run)
  }

  kept
}

spec fn recent_runs(entries: [Row<Entry>], context: Context) -> [Run] {
  entries
    .filter_map(row => read_run(row.value, context))
    .filter(run => run.night >= context.first_night)
}

pub spec fn could_have_run(log: [Run], zones: [Zone], tonight: Date, now: Moment) -> Bool {
  every run in log {
    run.start + 1m * run.minutes <= now
      and run.night <= tonight
      and zones.any(zone => zone.name == run.zone)
  }
}

// No two runs of a zone start together, or overlap if both have minutes.
pub spec fn has_no_repeats(log: [Run]) -> Bool {
  every j in 0..log.size {
    every i in 0..j { is_apart(log[i], log[j]) }
  }
}

// By `minute` of a night, a slope has had its pause after all the water that's logged for it.
pub spec fn has_soaked(log: [Run], zone: Zone, opens: Moment, minute: Int) -> Bool {
  soak = zone.soak_minutes else return true
  every run in log {
    if run.zone == zone.name and run.minutes > 0 {
      run.start.micros() + (run.minutes + soak) * calendar.minute_micros
        <= opens.micros() + minute * calendar.minute_micros
    }
  }
}

pub spec fn is_first_soaked(log: [Run], zone: Zone, opens: Moment, minute: Int) -> Bool {
  has_soaked(log, zone, opens, minute)
    and (minute == 0 or not has_soaked(log, zone, opens, minute - 1))
}

spec fn is_apart(earlier: Run, later: Run) -> Bool {
  earlier.zone != later.zone
    or (earlier.start < later.start
      and (later.minutes == 0 or earlier.start + 1m * earlier.minutes <= later.start))
}

fn read_run(entry: Entry, context: Context) -> Run? {
  claim if result is some(run) {
    run.zone == entry.zone
      and run.minutes == entry.minutes
      and (if context.counted.get(run.id()) is some(night) { run.night == night })
  }

  start = try read_start(entry.start, context.time_zone)
  night = context.counted.get(RunId { zone: entry.zone, start }) else try context.night_of(start)
  Run { zone: entry.zone, start, night, minutes: entry.minutes }
}

fn read_start(text: Str, time_zone: TimeZone) -> Moment? {
  // A date alone would be read as midnight, which belongs to the night before.
  if not text.contains(":") { return none }
  written = try clocks.parse_iso8601(text)
  start = match written.moment_in(time_zone) {
    :unique(moment) | :ambiguous(moment, _) | :skipped(_, moment) => moment
  }

  // An offset has to be UTC or the park's, or else the end in 14:00-14:02 would pass for one.
  offset = written.offset else return start
  is_utc = offset == 0 and not text.contains("-00")
  if is_utc or offset == time_zone.offset_at(start).seconds { start } else { none }
}

// A zone can't run twice at once, so such rows would credit the same water twice.
fn refuse_overlaps(sorted: [Row<Run>]) {
  proved require every j in 0..sorted.size {
    every i in 0..j {
      sorted[i].value.zone < sorted[j].value.zone
        or (sorted[i].value.zone == sorted[j].value.zone
          and sorted[i].value.start <= sorted[j].value.start)
    }
  }

  claim succeeds == every j in 0..sorted.size {
    every i in 0..j { is_apart(sorted[i].value, sorted[j].value) }
  }

  // Rows of 0 may come between two runs that overlap, so each is held against the last with
  // minutes.
  var last_wet = 0
  for at in 1..sorted.size {
    invariant 0 <= last_wet < at and (last_wet == 0 or sorted[last_wet].value.minutes > 0)
    invariant every i in last_wet + 1..at { sorted[i].value.minutes == 0 }

    refuse_overlap(sorted[at - 1], sorted[at])
    refuse_overlap(sorted[last_wet], sorted[at])
    if sorted[at].value.minutes > 0 { last_wet = at }
  }
}

fn refuse_overlap(earlier: Row<Run>, later: Row<Run>) {
  if later.value.clashes_with(earlier.value) {
    message = "this repeats or overlaps the run on line {earlier.line}"
    fail Problem { file, line: later.line, message }
  }
}

// `earlier` starts no later than this run does.
fn Run.clashes_with(self, earlier: Run) -> Bool {
  @zone == earlier.zone and (@start == earlier.start or (@minutes > 0 and @start < earlier.end()))
}

// Fails if a run that was counted has left the log before its night was settled. That's more likely
// an overwritten file than a correction, and would hand out the same water again.
pub fn refuse_missing(runs: [Run], context: Context) {
  logged = Set.of(runs.map(run => run.id()))
  for id, night in context.counted {
    if night < max(context.open_from, context.first_night) or logged.has(id) { continue }
    message = "the run of {id.zone} at {context.time_zone.format("%F %R", id.start)} is gone. "
      + "Put it back, or pass --forget-runs if it was a mistake"
    fail Problem { file, message }
  }
}

// Returns the first minute of a night by which a zone's logged water has soaked in.
pub fn soaked_at(log: [Run], zone: Zone, opens: Moment) -> Size {
  claim is_first_soaked(log, zone, opens, result)

  soak = zone.soak_minutes else return 0
  var minute = 0
  for run in log {
    if run.zone != zone.name or run.minutes == 0 { continue }
    started_by = (run.start.micros() - opens.micros()).ceil_div(calendar.minute_micros)
    minute = max(minute, started_by + run.minutes + soak)
  }

  minute
}

// Returns how long a zone ran on one night, including the day before it.
pub fn minutes_run(runs: [Run], zone: Str, night: Date) -> Int {
  claim result >= 0
  claim if runs.all(run => run.zone != zone or run.night != night) { result == 0 }

  runs.sum(run => if run.zone == zone and run.night == night { run.minutes } else { 0 })
}
