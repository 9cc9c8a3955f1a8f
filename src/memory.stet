// What one morning leaves for the next.
import json { Json }
import time { Date }
import ./allowance { PlannedFlows }
import ./balance { Level }
import ./bookings { Booking, PriorRows }
import ./calendar { Hours, could_share_a_week }
import ./checks { History, LeadUp }
import ./runs { Run, RunId }
import ./sheet { Problem }
import ./soil { Mm, Moisture }
import ./weather { Weather }
import ./zones { Zone }

pub const file = "soil.json"

pub data Memory {
  planned_on: Date,
  open_from: Date,  // Each morning replays from this day. The ones before it are settled.
  settled: Map<Text, Moisture> = Map(),  // Each zone's moisture on the morning of `open_from`.
  histories: Map<Text, History> = Map(),  // For each zone whose soil check isn't settled.
  counted: Map<RunId, Date> = Map(),  // The night of each recent run.
  planned_hours: Map<Date, Hours> = Map(),  // The hours of each recent night's last plan.
  planned_flows: PlannedFlows = Map(),  // The last seven nights' flows.
  prior_rows: PriorRows = Map(),  // The rows that each of those nights had at its last plan.
  bookings: List<Booking> = [],  // The last seven nights' schedules.
  weather_used: List<weather.Day> = [],  // To show the crew what has been revised.
  weather_deleted: List<weather.Day> = [],  // Days that left weather.csv before they were settled.
} where open_from <= planned_on

Memory is Json { is_saved = true }

pub fn parse(saved: [u8]) -> Memory {
  var memory = json.decode_saved<Memory>(saved) catch e {
    fail Problem { file, message: "it's damaged: {e}" }
  }

  bookings.recover_prior_runs(edit memory.bookings, memory.planned_on, memory.counted)
  memory
}

// No zone could miss this much drying in the whole calendar, and adding to more could overflow.
const most_unmet: Mm = 1_000_000_000_000

pub fn Memory.refuse_impossible(self) {
  all_kept = @settled.map((name, kept) => (name, kept))
    + @histories.map((name, kept) => (name, kept.moisture))
  for (name, moisture) in all_kept {
    if moisture.unmet > most_unmet {
      fail Problem { file, message: "it's damaged: the unmet drying of {name} is too large" }
    }
  }
}

pub fn Memory.encode(self) -> List<u8> {
  // It reads back as it is, unless it still has a booking from older memory.
  claim if @bookings.all(booking => booking.opens is not none) { parse(result) == self }

  "{json.encode(self)}\n".into_bytes()
}

// Returns a zone's settled moisture, or none if its replay has to start from its soil check.
fn Memory.settled_since_check(self, zone: Zone) -> Moisture? {
  if zone.checked_on < @open_from { @settled.get(zone.name) } else { none }
}

pub fn Memory.first_replayed_day(self, zone: Zone) -> Date {
  claim result == @replay_base(zone).date

  if @settled_since_check(zone) is none { zone.checked_on } else { @open_from }
}

// Returns where a zone's replay starts, with the drying that it had missed by then.
pub fn Memory.opening(self, zone: Zone, lead_up: LeadUp) -> Level {
  claim result.moisture.mm <= zone.capacity_mm
  claim result.date == @replay_base(zone).date
    and result.moisture.mm == @replay_base(zone).moisture.mm

  if @settled_since_check(zone) is some(kept) {
    // If the capacity has been lowered since, the excess has drained.
    moisture = Moisture { ..kept, mm: min(kept.mm, zone.capacity_mm) }
    return Level { date: @open_from, moisture }
  }

  unchecked = @history(zone, lead_up).estimate(zone, zone.checked_on, lead_up)
  Level { date: zone.checked_on, moisture: unchecked.holding(zone.checked_mm, zone.capacity_mm) }
}

// What the claims work a zone's moisture out from: what was settled, or a soil check that's newer.
pub spec fn Memory.replay_base(self, zone: Zone) -> Level {
  if zone.checked_on >= @open_from or not @settled.has(zone.name) {
    return Level { date: zone.checked_on, moisture: Moisture { mm: zone.checked_mm } }
  }

  mm = min(@settled[zone.name].mm, zone.capacity_mm)
  Level { date: @open_from, moisture: Moisture { mm } }
}

// Returns the days that earlier plans had weather for, and that weather.csv no longer has.
pub fn Memory.weather_missing_from(self, known: Weather) -> List<weather.Day> {
  known.deleted(@weather_deleted + @weather_used)
}

fn Memory.history(self, zone: Zone, lead_up: LeadUp) -> History {
  if @histories.get(zone.name) is some(kept) { return kept.with_check(zone, lead_up) }
  moisture = @settled.get(zone.name) else return checks.first(zone)
  History { from: @open_from, moisture }.with_check(zone, lead_up)
}

pub fn Memory.histories_after(
  self,
  zones: [Zone],
  open_from: Date,
  lead_up: LeadUp,
) -> Map<Text, History> {
  Map.of(
    zones.filter(zone => zone.checked_on >= open_from),
    zone => (zone.name, @history(zone, lead_up).since(zone, open_from, lead_up)),
  )
}

// Hours and counted runs are remembered for these nights. The last settled night's hours say where
// the first open one begins, and its runs are the ones that could be taken for an open night's.
fn is_open_or_last_settled(night: Date, open_from: Date) -> Bool {
  time.days_between(night, open_from) <= 1
}

pub fn Memory.hours_after(self, tonight: Date, hours: Hours, open_from: Date) -> Map<Date, Hours> {
  var planned = copy @planned_hours
  planned.retain((night, _) => is_open_or_last_settled(night, open_from))
  planned[tonight] = hours
  planned
}

// Flows and prior rows are remembered for as long as their nights' bookings are.
pub fn Memory.flows_after(self, tonight: Date, zones: [Zone]) -> PlannedFlows {
  proved require zones.all_distinct(zone => zone.name)
  claim @has_kept_flows(result, tonight, zones)

  var planned = copy @planned_flows
  planned.retain((night, _) => could_share_a_week(night, tonight))
  planned[tonight] = allowance.flows_by_name(zones)
  planned
}

// Tonight has the flows of just the listed zones, and the six nights before it are as they were.
pub spec fn Memory.has_kept_flows(
  self,
  planned: PlannedFlows,
  tonight: Date,
  zones: [Zone],
) -> Bool {
  flows = planned.get(tonight) else return false
  (every name: Text { flows.has(name) == zones.any(zone => zone.name == name) })
    and (every name, flow in flows { flow == allowance.flow_of(name, zones) })
    and every night: Date {
      if 1 <= time.days_between(night, tonight) < 7 {
        identical(planned.get(night), @planned_flows.get(night))
      }
    }
}

pub fn Memory.prior_rows_after(self, tonight: Date, log: [Run]) -> PriorRows {
  var rows = copy @prior_rows
  rows.retain((night, _) => could_share_a_week(night, tonight))
  rows[tonight] = Map.of(log.filter(run => run.night == tonight), run => (run.id(), run.minutes))
  rows
}

pub fn Memory.counted_after(self, log: [Run], open_from: Date) -> Map<RunId, Date> {
  proved require runs.has_no_repeats(log)
  claim @has_kept_nights(result, log, open_from)

  var counted = copy @counted
  counted.retain((_, night) => night < @open_from)
  for at, run in log {
    invariant every i in 0..at { counted.get(log[i].id()) == log[i].night }
    invariant every id, night in @counted {
      if night < @open_from and log.all(each => each.id() != id) { counted.get(id) == night }
    }

    counted[run.id()] = run.night
  }

  counted.retain((_, night) => is_open_or_last_settled(night, open_from))
  counted
}

// Each run from the last settled night on keeps its night, even if it's settled and no longer
// logged.
pub spec fn Memory.has_kept_nights(
  self,
  counted: Map<RunId, Date>,
  log: [Run],
  open_from: Date,
) -> Bool {
  (every run in log {
    if time.days_between(run.night, open_from) <= 1 { counted.get(run.id()) == run.night }
  })
    and every id, night in @counted {
      if night < @open_from
          and time.days_between(night, open_from) <= 1
          and log.all(run => run.id() != id) {
        counted.get(id) == night
      }
    }
}
