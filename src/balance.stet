// Carries a zone's moisture from one morning to another, by the weather and the logged runs.
import time { Date }
import ./calendar
import ./runs { Run, minutes_run }
import ./soil { Flows, Moisture }
import ./weather { Day, Weather }
import ./zones { Zone }

// A zone's moisture on one morning.
pub data Level { date: Date, moisture: Moisture }

fn flows(zone: Zone, day: Day, runs: [Run]) -> Flows {
  // The credit is for this zone's logged minutes on this night, rounded down to 0.01 mm.
  claim result.watering.units
    == zone.mm_per_hour.units
      * runs.filter(run => run.zone == zone.name and run.night == day.date).sum(run => run.minutes)
      / 60
  claim if result.watering > 0 {
    runs.any(run => run.zone == zone.name and run.night == day.date)
  }

  drying = day.drying.mm.mul_div(zone.drying_percent, 100, :half_up)
    else panic("a depth and a percentage are both small")
  watering = zone.mm_per_hour.mul_div(minutes_run(runs, zone.name, day.date), 60, :down)
    else panic("runs that don't overlap add up to a few days at most")
  Flows { rain: day.rain.mm, drying, watering }
}

pub fn carry(zone: Zone, from: Level, to: Date, weather: Weather, runs: [Run]) -> Level {
  require from.date <= to and from.moisture.mm <= zone.capacity_mm
  claim if succeeds {
    result.date == to and 0 <= result.moisture.mm <= zone.capacity_mm
  }

  own_runs = runs.filter(run => run.zone == zone.name)
  dates = from.date.through(calendar.days_after(to, -1))
  days = dates.map(date => flows(zone, weather.on(date), own_runs))
  Level { date: to, moisture: soil.replay(from.moisture, days, zone.capacity_mm) }
}
