// Carries a zone's moisture from one morning to another, by the weather and the logged runs.
part balance_rules

import time { Date, date_of_epoch_day, epoch_day }
import ./calendar
import ./runs { Run, minutes_run }
import ./soil { Flows, Moisture }
import ./weather { Day, Weather }
import ./zones { Zone }

// A zone's moisture on one morning.
pub data Level { date: Date, moisture: Moisture }

pub fn flows(zone: Zone, day: Day, runs: [Run]) -> Flows {
  // The credit is for this zone's logged minutes on this night, rounded down to 0.01 mm.
  claim result.watering.units
    == zone.mm_per_hour.units
      * runs.filter(run => run.zone == zone.name and run.night == day.date).sum(run => run.minutes)
      / 60
  claim if result.watering > 0 {
    runs.any(run => run.zone == zone.name and run.night == day.date)
  }

  claim result.rain == day.rain.mm
  claim result.drying.units == (day.drying.mm.units * zone.drying_percent + 50) / 100

  watering = zone.mm_per_hour.mul_div(minutes_run(runs, zone.name, day.date), 60, :down)
    else panic("runs that don't overlap add up to a few days at most")
  Flows { rain: day.rain.mm, drying: zone.share_of(day.drying.mm), watering }
}

pub fn carry(zone: Zone, from: Level, to: Date, weather: Weather, runs: [Run]) -> Level {
  require from.date <= to and from.moisture.mm <= zone.capacity_mm
  claim if succeeds {
    result.date == to and 0 <= result.moisture.mm <= zone.capacity_mm
  }

  claim if succeeds {
    result.moisture.mm.units == moisture_on(zone, from, epoch_day(to), weather, runs)
  }

  days = daily_flows(zone, from.date, to, weather, runs)
  proof replaying_gives_moisture_on(zone, from, days, weather, runs)
  Level { date: to, moisture: soil.replay(from.moisture, days, zone.capacity_mm) }
}

fn daily_flows(zone: Zone, first: Date, end: Date, weather: Weather, runs: [Run]) -> List<Flows> {
  claim if succeeds {
    result.size == max(epoch_day(end) - epoch_day(first), 0)
      and are_flows_from(result, zone, first, weather, runs)
  }

  own_runs = runs.filter(run => run.zone == zone.name)
  var days = List<Flows>()
  for at, date in first.through(calendar.days_after(end, -1)) {
    invariant days.size == at and are_flows_from(days, zone, first, weather, runs)

    proof time.epoch_day_round_trip(date)
    prove date == date_of_epoch_day(epoch_day(first) + at)
    prove watering_on(zone, date, own_runs) == watering_on(zone, date, runs)
    days.push(flows(zone, weather.on(date), own_runs))
    prove are_flows_on(days[at], zone, date, weather, runs)
  }

  days
}
