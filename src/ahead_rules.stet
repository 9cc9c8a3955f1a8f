// The terms that the claims on planning ahead use. Depths are in hundredths of a millimeter.
part of ahead

// These are the six days after today, as park.json and weather.csv have them.
pub spec fn Ahead.follows(self, settings: Park, known: Weather, today: Date) -> Bool {
  @days.size == (if settings.plan_ahead { 6 } else { 0 })
    and (every at, day in @days {
      time.days_between(today, day.date) == at + 1
        and day.rain.units == known.rain_on(day.date)
        and day.drying.units
          == known.drying_on(if known.has_drying(day.date) { day.date } else { today })
        and day.is_closed == settings.lists(day.date)
    })
    and if settings.lists(today) {
      @closed_days == 0
    } else {
      (every at in 0..@closed_days { @days[at].is_closed })
        and @days.get(@closed_days)?.is_closed != true
    }
}

spec fn drying_of(zone: Zone, day: Day) -> Int {
  (day.drying.units * zone.drying_percent + 50) / 100
}

// A zone's moisture once this many of the days have gone by without watering.
spec fn morning_after(days: [Day], count: Int, zone: Zone, tomorrow: Depth) -> Int {
  decreases count

  day = days.get(count - 1) else return tomorrow.units
  level = morning_after(days, count - 1, zone, tomorrow) + day.rain.units - drying_of(zone, day)
  min(max(level, 0), zone.capacity_mm.units)
}

spec fn is_lowest(level: Int, days: [Day], count: Int, zone: Zone, tomorrow: Depth) -> Bool {
  (every gone in 0..=count { level <= morning_after(days, gone, zone, tomorrow) })
    and any gone in 0..=count { level == morning_after(days, gone, zone, tomorrow) }
}

pub spec fn Ahead.has_lowest(self, zone: Zone, tomorrow: Depth, lowest: Depth?) -> Bool {
  level = lowest else return @closed_days == 0
  @closed_days > 0 and is_lowest(level.units, @days, @closed_days, zone, tomorrow)
}

pub spec fn Ahead.rain_over_drying(self, zone: Zone) -> Int {
  if @days.is_empty() { 0 } else { max(@days[0].rain.units - drying_of(zone, @days[0]), 0) }
}

pub spec fn Ahead.liters_reserved(self, zones: [Zone], week_start: Date) -> Int {
  this_week = @days.filter(day => time.days_between(week_start, day.date) <= 6)
  zones.sum(zone => minutes_reserved(zone, this_week) * zone.liters_per_minute)
}

spec fn minutes_reserved(zone: Zone, days: [Day]) -> Int {
  rate = zone.mm_per_hour.units
  (60 * drying_while_young(zone, days) + rate - 1) / rate
}

// This ends with the last open night on which the zone is young and not off.
spec fn drying_while_young(zone: Zone, days: [Day]) -> Int {
  last = days.last() else return 0
  if can_water_as_young(zone, last) { return days.sum(day => drying_of(zone, day)) }
  drying_while_young(zone, days[..days.size - 1])
}

spec fn can_water_as_young(zone: Zone, day: Day) -> Bool {
  is_young = zone.young_until is some(until) and day.date <= until
  is_off = zone.off_until is some(until) and day.date <= until
  is_young and not is_off and not day.is_closed
}

proof fn drying_ends_at(zone: Zone, days: [Day], last: Size) {
  require last < days.size and can_water_as_young(zone, days[last])
  require every at in last + 1..days.size { not can_water_as_young(zone, days[at]) }
  claim drying_while_young(zone, days) == days[..last + 1].sum(day => drying_of(zone, day))

  if last < days.size - 1 { drying_ends_at(zone, days[..days.size - 1], last) }
}
