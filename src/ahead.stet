// What the days after today mean for tonight. None of it reaches the soil that's remembered.
part ahead_rules

import time { Date }
import ./calendar { days_after }
import ./park { Liters, Park }
import ./soil { Depth, Flows }
import ./weather { Weather }
import ./zones { Zone }

// A day's expected weather, and whether its night is closed.
pub data Day { date: Date, rain: Depth, drying: Depth, is_closed: Bool }

// `days` starts with tomorrow, and is empty unless the park plans ahead. Tonight's water has to
// last through the first `closed_days` of them.
pub data Ahead { days: List<Day> = [], closed_days: Size = 0 } where closed_days <= days.size

// This is the most closed nights that are looked through, and the most that a week has to come.
const horizon = 6

pub fn look(settings: Park, known: Weather, today: Date) -> Ahead {
  claim if succeeds { result.follows(settings, known, today) }

  if not settings.plan_ahead { return Ahead {} }

  usual_drying = known.on(today).drying.mm
  days = List.filled_by(horizon, at => {
    date = days_after(today, at + 1)
    Day {
      date,
      rain: known.rain_if_known(date) else 0,
      drying: known.drying_if_known(date) else usual_drying,
      is_closed: settings.is_closed(date),
    }
  })

  if settings.is_closed(today) { return Ahead { days } }
  closed_days = days.find_where(day => not day.is_closed) else horizon
  Ahead { days, closed_days }
}

// Returns the driest morning from tomorrow's until the zone can next be watered, or none if there
// are no closed nights to last through.
pub fn Ahead.lowest(self, zone: Zone, tomorrow: Depth) -> Depth? {
  claim @has_lowest(zone, tomorrow, result)

  if @closed_days == 0 { return none }

  var mm = tomorrow, lowest = tomorrow
  for at, day in @days[..@closed_days] {
    invariant mm.units == morning_after(@days, at, zone, tomorrow)
    invariant is_lowest(lowest.units, @days, at, zone, tomorrow)

    flows = Flows { rain: day.rain, drying: zone.share_of(day.drying), watering: 0 }
    mm = soil.after_day(mm, flows, zone.capacity_mm)
    lowest = min(lowest, mm)
  }

  lowest
}

// Returns what tomorrow's rain exceeds the zone's drying by, if anything.
pub fn Ahead.net_rain(self, zone: Zone) -> Depth {
  claim result.units == @rain_over_drying(zone)

  tomorrow = @days.first() else return 0
  max(tomorrow.rain - zone.share_of(tomorrow.drying), 0)
}

// Returns how much of the week's remaining liters are kept for young plantings.
pub fn Ahead.reserve(self, zones: [Zone], week_start: Date, left: Liters) -> Liters {
  claim result == min(@liters_reserved(zones, week_start), left)

  this_week = @days.filter(day => time.days_between(week_start, day.date) < 7)

  // One zone's liters fit in an Int, but a few thousand zones' may not.
  needed = zones.sum(zone => i128(liters_to_last(zone, this_week)))
  Int(min(needed, i128(left)))
}

// Returns the whole minutes' worth that would make up for a zone's drying, through the last of
// these nights on which it can be watered as a young planting.
fn liters_to_last(zone: Zone, days: [Day]) -> Liters {
  claim result == minutes_reserved(zone, days) * zone.liters_per_minute

  last = days.find_last_where(
    day => not day.is_closed and zone.is_young(day.date) and not zone.is_off(day.date)
  ) else return 0
  drying = days[..last + 1].sum(day => zone.share_of(day.drying).units)
  proof drying_ends_at(zone, days, last)
  prove drying == drying_while_young(zone, days)
  (60 * drying).ceil_div(zone.mm_per_hour.units) * zone.liters_per_minute
}
