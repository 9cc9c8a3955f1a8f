// What the days after today mean for tonight. None of it reaches the soil that's remembered.
import time { Date }
import ./calendar { days_after }
import ./park { Park }
import ./soil { Depth, Flows }
import ./weather { Weather }
import ./zones { Zone }

// A day's expected weather, and whether its night is closed.
pub data Day { date: Date, rain: Depth, drying: Depth, is_closed: Bool }

// `days` starts with tomorrow, and is empty unless the park plans ahead. Tonight's water has to
// last through the first `closed_days` of them.
pub data Ahead { days: List<Day> = [], closed_days: Size = 0 } where closed_days <= days.size

// This is the most closed nights that are looked through.
const horizon = 6

pub fn look(settings: Park, known: Weather, today: Date) -> Ahead {
  if not settings.plan_ahead { return Ahead {} }

  usual_drying = known.on(today).drying.mm
  days = List.filled_by(horizon, at => {
    date = days_after(today, at + 1)
    Day {
      date,
      rain: known.rain_if_known(date) else 0,
      drying: known.drying_if_known(date) else usual_drying,
      is_closed: settings.is_closed(date),
    }
  })

  if settings.is_closed(today) { return Ahead { days } }
  closed_days = days.find_where(day => not day.is_closed) else horizon
  Ahead { days, closed_days }
}

// Returns the driest morning from tomorrow's until the zone can next be watered, or none if there
// are no closed nights to last through.
pub fn Ahead.lowest(self, zone: Zone, tomorrow: Depth) -> Depth? {
  if @closed_days == 0 { return none }

  var mm = tomorrow, lowest = tomorrow
  for day in @days[..@closed_days] {
    flows = Flows { rain: day.rain, drying: zone.share_of(day.drying), watering: 0 }
    mm = soil.after_day(mm, flows, zone.capacity_mm)
    lowest = min(lowest, mm)
  }

  lowest
}

// Returns what tomorrow's rain exceeds the zone's drying by, if anything.
pub fn Ahead.net_rain(self, zone: Zone) -> Depth {
  tomorrow = @days.first() else return 0
  max(tomorrow.rain - zone.share_of(tomorrow.drying), 0)
}
