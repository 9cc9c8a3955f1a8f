// Which zones should be watered tonight, for how long, and who goes first.
import time { Date }
import ./min_run
import ./park { MinRun }
import ./soil { Depth, Mm }
import ./zones { Zone }

// Where a zone's moisture will be tomorrow morning, if it isn't watered tonight. `ready_at` is the
// first minute of the night that it can be, since a slope may still be soaking.
pub data Outlook {
  zone: Zone,
  mm: Depth,
  unmet: Mm = 0,
  ready_at: Size = 0,
  lowest: Depth? = none,  // Its driest morning, if it has to last through closed nights.
  net_rain: Depth = 0,    // What tomorrow's weather is expected to add, if the park plans ahead.
} where mm <= zone.capacity_mm

pub data Request {
  zone: Zone,
  minutes: Size,
  ready_at: Size = 0,
  is_young: Bool = false,
  shortest: MinRun = 1,  // The park's `min_run_minutes`.
}

pub spec fn Request.has_no_short_run(self) -> Bool {
  min_run.has_no_short_run(@zone, @minutes, @shortest)
}

// A zone is watered before it falls below this share of its capacity. The higher mark for young
// plantings gets them water sooner, and puts them ahead of an established zone that's as dry.
fn mark_percent(zone: Zone, today: Date) -> Int {
  if zone.is_young(today) { 75 } else { 50 }
}

// Returns how far a zone will be below its mark, in hundredths of a percent of its capacity.
pub fn thirst(outlook: Outlook, today: Date) -> Int {
  claim result == shortfall(outlook, today)

  below_mark(outlook.zone, outlook.mm, today)
}

fn below_mark(zone: Zone, mm: Depth, today: Date) -> Int {
  100 * mark_percent(zone, today) - 10_000 * mm.units / zone.capacity_mm.units
}

pub proof fn young_plantings_come_first(young: Outlook, established: Outlook, today: Date) {
  require young.zone.is_young(today) and not established.zone.is_young(today)

  // The young zone is at least as dry, as a share of its capacity.
  require young.mm.units * established.zone.capacity_mm.units
    <= established.mm.units * young.zone.capacity_mm.units

  claim thirst(young, today) > thirst(established, today)

  shares_keep_order(
    young.mm.units, young.zone.capacity_mm.units, established.mm.units,
    established.zone.capacity_mm.units,
  )
}

// Rounding two fractions down never reverses their order.
proof fn shares_keep_order(low: Int, low_whole: Int, high: Int, high_whole: Int) {
  require low >= 0 and high >= 0 and low_whole > 0 and high_whole > 0
  require low * high_whole <= high * low_whole
  claim 10_000 * low / low_whole <= 10_000 * high / high_whole

  share = 10_000 * low / low_whole
  prove share * low_whole * high_whole <= 10_000 * low * high_whole
}

// Returns the whole minutes that would refill the zone, or 0 if it can wait. An established one
// leaves room for tomorrow's rain.
pub fn minutes_wanted(outlook: Outlook, today: Date) -> Size {
  // It's never more than the soil has room for, and it's 0 for a zone that's switched off.
  claim result * outlook.zone.mm_per_hour.units
    <= 60 * (outlook.zone.capacity_mm - outlook.mm).units
  claim if outlook.zone.is_off(today) { result == 0 }
  claim result == refill_minutes(outlook, today)

  zone = outlook.zone
  driest = outlook.lowest else outlook.mm
  if zone.is_off(today) or below_mark(zone, driest, today) <= 0 { return 0 }
  room = zone.capacity_mm - outlook.mm
  depth = if zone.is_young(today) { room } else { max(room - outlook.net_rain, 0) }
  60 * depth.units / zone.mm_per_hour.units
}

pub fn waits_for_rain(outlook: Outlook, today: Date) -> Bool {
  minutes_wanted(outlook, today) == 0
    and minutes_wanted(Outlook { ..outlook, net_rain: 0 }, today) > 0
}

// Returns the thirstiest first. Empty zones all tie, so in a drought the ones listed last would
// never be watered, unless a tie went to the zone that has gone without the most.
pub fn requests(outlooks: [Outlook], today: Date, shortest: MinRun = 1) -> List<Request> {
  claim has_just_the_thirsty(result, outlooks, today, shortest)
  claim result.all(request => request.has_no_short_run())
  claim if outlooks.all_distinct(outlook => outlook.zone.name) {
    result.all_distinct(request => request.zone.name)
      and is_in_order_of_need(result, outlooks, today)
  }

  ranked = outlooks.sorted_by(outlook => (-thirst(outlook, today), -outlook.unmet.units))
  line = ranked.map(outlook => Request {
    zone: outlook.zone,
    minutes: min_run.lengthen(outlook.zone, minutes_wanted(outlook, today), shortest),
    ready_at: outlook.ready_at,
    is_young: outlook.zone.is_young(today),
    shortest,
  })

  // Sorting doesn't repeat a zone.
  proof permutation_distinct(ranked, outlooks, outlook => outlook.zone.name)
  prove if outlooks.all_distinct(outlook => outlook.zone.name) {
    line.all_distinct(request => request.zone.name)
  }

  // The sort's key is the order of need.
  prove every j in 0..ranked.size {
    every i in 0..j { not needs_more(ranked[j], ranked[i], today) }
  }

  prove if outlooks.all_distinct(outlook => outlook.zone.name) {
    is_in_order_of_need(line, outlooks, today)
  }

  line.filter(request => request.minutes > 0)
}

spec fn shortfall(outlook: Outlook, today: Date) -> Int {
  100 * mark_of(outlook.zone, today) - 10_000 * outlook.mm.units / outlook.zone.capacity_mm.units
}

spec fn mark_of(zone: Zone, today: Date) -> Int {
  if zone.young_until is some(last) and today <= last { 75 } else { 50 }
}

spec fn refill_minutes(outlook: Outlook, today: Date) -> Int {
  zone = outlook.zone
  if zone.off_until is some(last) and today <= last { return 0 }
  driest = outlook.lowest else outlook.mm
  if 100 * driest.units >= mark_of(zone, today) * zone.capacity_mm.units { return 0 }
  rain = if zone.young_until is some(last) and today <= last { 0 } else { outlook.net_rain.units }
  60 * max(zone.capacity_mm.units - outlook.mm.units - rain, 0) / zone.mm_per_hour.units
}

pub spec fn has_just_the_thirsty(
  line: [Request],
  outlooks: [Outlook],
  today: Date,
  shortest: MinRun,
) -> Bool {
  (every request in line {
    request.minutes > 0 and any outlook in outlooks { is_for(request, outlook, today, shortest) }
  })
    and every outlook in outlooks {
      refill_minutes(outlook, today) == 0
        or any request in line { is_for(request, outlook, today, shortest) }
    }
}

spec fn is_for(request: Request, outlook: Outlook, today: Date, shortest: MinRun) -> Bool {
  request.zone == outlook.zone
    and request.minutes
      == min_run.lengthened(outlook.zone, refill_minutes(outlook, today), shortest)
    and request.shortest == shortest
    and request.ready_at == outlook.ready_at
    and request.is_young == (outlook.zone.young_until is some(last) and today <= last)
}

pub spec fn is_in_order_of_need(line: [Request], outlooks: [Outlook], today: Date) -> Bool {
  every j in 0..line.size {
    every i in 0..j {
      every ahead in outlooks {
        every behind in outlooks {
          if ahead.zone == line[i].zone and behind.zone == line[j].zone {
            not needs_more(behind, ahead, today)
          }
        }
      }
    }
  }
}

spec fn needs_more(one: Outlook, other: Outlook, today: Date) -> Bool {
  shortfall(one, today) > shortfall(other, today)
    or (shortfall(one, today) == shortfall(other, today) and one.unmet > other.unmet)
}
