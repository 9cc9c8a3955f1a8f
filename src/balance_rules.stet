// The terms that the balance's claims use, and what follows from them.
part of balance

// A zone's moisture on a morning, in hundredths of a millimeter. Days are counted from 1970.
pub spec fn moisture_on(zone: Zone, from: Level, day: Int, weather: Weather, log: [Run]) -> Int {
  decreases day - epoch_day(from.date)

  if day <= epoch_day(from.date) { return from.moisture.mm.units }
  yesterday = date_of_epoch_day(day - 1)
  evening = moisture_on(zone, from, day - 1, weather, log)
    + weather.rain_on(yesterday)
    - drying_on(zone, yesterday, weather)
  min(max(evening, 0) + watering_on(zone, yesterday, log), zone.capacity_mm.units)
}

spec fn drying_on(zone: Zone, date: Date, weather: Weather) -> Int {
  (weather.drying_on(date) * zone.drying_percent + 50) / 100
}

spec fn watering_on(zone: Zone, night: Date, log: [Run]) -> Int {
  own = log.filter(run => run.zone == zone.name and run.night == night)
  zone.mm_per_hour.units * own.sum(run => run.minutes) / 60
}

// The drying that a zone has missed is no debt against its moisture.
pub proof fn missed_drying_is_ignored(
  zone: Zone,
  one: Level,
  other: Level,
  day: Int,
  weather: Weather,
  log: [Run],
) {
  require one.date == other.date and one.moisture.mm == other.moisture.mm
  claim moisture_on(zone, one, day, weather, log) == moisture_on(zone, other, day, weather, log)
  decreases day - epoch_day(one.date)

  if day > epoch_day(one.date) {
    missed_drying_is_ignored(zone, one, other, day - 1, weather, log)
  }
}

// An earlier morning settled some days by the readings that it had. If only later days' readings
// have changed since, going on from there is the same as having had them all from the start.
pub proof fn late_readings_count_as_on_time(
  zone: Zone,
  check: Level,
  settled: Level,
  day: Int,
  old_weather: Weather,
  old_log: [Run],
  weather: Weather,
  log: [Run],
) {
  require epoch_day(check.date) <= epoch_day(settled.date) <= day
  require settled.moisture.mm.units
    == moisture_on(zone, check, epoch_day(settled.date), old_weather, old_log)
  require agree_before(zone, settled.date, old_weather, old_log, weather, log)
  claim moisture_on(zone, settled, day, weather, log) == moisture_on(zone, check, day, weather, log)
  decreases day - epoch_day(settled.date)

  if day > epoch_day(settled.date) {
    late_readings_count_as_on_time(
      zone,
      check,
      settled,
      day - 1,
      old_weather,
      old_log,
      weather,
      log,
    )
  } else {
    later_readings_are_ignored(zone, check, settled.date, day, old_weather, old_log, weather, log)
  }
}

// Whatever is forecast for later days, the soil is the same on every morning up to tomorrow's.
pub proof fn days_after_today_are_ignored(
  zone: Zone,
  from: Level,
  today: Date,
  day: Int,
  one: Weather,
  other: Weather,
  log: [Run],
) {
  require day <= epoch_day(today) + 1
  require every date: Date {
    if date <= today {
      one.rain_on(date) == other.rain_on(date) and one.drying_on(date) == other.drying_on(date)
    }
  }

  claim moisture_on(zone, from, day, one, log) == moisture_on(zone, from, day, other, log)
  decreases day - epoch_day(from.date)

  if day > epoch_day(from.date) {
    prove date_of_epoch_day(day - 1) <= today
    days_after_today_are_ignored(zone, from, today, day - 1, one, other, log)
  }
}

spec fn agree_before(
  zone: Zone,
  end: Date,
  old_weather: Weather,
  old_log: [Run],
  weather: Weather,
  log: [Run],
) -> Bool {
  every date: Date {
    if date < end {
      old_weather.rain_on(date) == weather.rain_on(date)
        and old_weather.drying_on(date) == weather.drying_on(date)
        and watering_on(zone, date, old_log) == watering_on(zone, date, log)
    }
  }
}

proof fn later_readings_are_ignored(
  zone: Zone,
  from: Level,
  end: Date,
  day: Int,
  old_weather: Weather,
  old_log: [Run],
  weather: Weather,
  log: [Run],
) {
  require day <= epoch_day(end) and agree_before(zone, end, old_weather, old_log, weather, log)
  claim moisture_on(zone, from, day, old_weather, old_log)
    == moisture_on(zone, from, day, weather, log)
  decreases day - epoch_day(from.date)

  if day > epoch_day(from.date) {
    prove date_of_epoch_day(day - 1) < end
    later_readings_are_ignored(zone, from, end, day - 1, old_weather, old_log, weather, log)
  }
}

spec fn are_flows_from(
  days: [Flows],
  zone: Zone,
  first: Date,
  weather: Weather,
  log: [Run],
) -> Bool {
  every i, day in days {
    are_flows_on(day, zone, date_of_epoch_day(epoch_day(first) + i), weather, log)
  }
}

spec fn are_flows_on(day: Flows, zone: Zone, date: Date, weather: Weather, log: [Run]) -> Bool {
  day.rain.units == weather.rain_on(date)
    and day.drying.units == drying_on(zone, date, weather)
    and day.watering.units == watering_on(zone, date, log)
}

proof fn replaying_gives_moisture_on(
  zone: Zone,
  from: Level,
  days: [Flows],
  weather: Weather,
  log: [Run],
) {
  require are_flows_from(days, zone, from.date, weather, log)
  claim soil.day_by_day(from.moisture.mm, days, zone.capacity_mm).units
    == moisture_on(zone, from, epoch_day(from.date) + days.size, weather, log)

  if days.size > 0 {
    replaying_gives_moisture_on(zone, from, days[..days.size - 1], weather, log)
  }
}
