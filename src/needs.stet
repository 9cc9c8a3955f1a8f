// Which zones should be watered tonight, for how long, and who goes first.
import time { Date }
import ./soil { Depth, Mm }
import ./zones { Zone }

// Where a zone's moisture will be tomorrow morning, if it isn't watered tonight.
pub data Outlook { zone: Zone, mm: Depth, unmet: Mm = 0 } where mm <= zone.capacity_mm

pub data Request { zone: Zone, minutes: Size }

// A zone is watered before it falls below this share of its capacity. The higher mark for young
// plantings gets them water sooner, and puts them ahead of an established zone that's as dry.
fn mark_percent(zone: Zone, today: Date) -> Int {
  if zone.is_young(today) { 75 } else { 50 }
}

// Returns how far a zone will be below its mark, in hundredths of a percent of its capacity.
pub fn thirst(outlook: Outlook, today: Date) -> Int {
  100 * mark_percent(outlook.zone, today)
    - 10_000 * outlook.mm.units / outlook.zone.capacity_mm.units
}

pub proof fn young_plantings_come_first(young: Outlook, established: Outlook, today: Date) {
  require young.zone.is_young(today) and not established.zone.is_young(today)

  // The young zone is at least as dry, as a share of its capacity.
  require young.mm.units * established.zone.capacity_mm.units
    <= established.mm.units * young.zone.capacity_mm.units

  claim thirst(young, today) > thirst(established, today)

  shares_keep_order(
    young.mm.units, young.zone.capacity_mm.units, established.mm.units,
    established.zone.capacity_mm.units,
  )
}

// Rounding two fractions down never reverses their order.
proof fn shares_keep_order(low: Int, low_whole: Int, high: Int, high_whole: Int) {
  require low >= 0 and high >= 0 and low_whole > 0 and high_whole > 0
  require low * high_whole <= high * low_whole
  claim 10_000 * low / low_whole <= 10_000 * high / high_whole

  share = 10_000 * low / low_whole
  prove share * low_whole * high_whole <= 10_000 * low * high_whole
}

// Returns the whole minutes that would refill the zone, or 0 if it can wait.
pub fn minutes_wanted(outlook: Outlook, today: Date) -> Size {
  // It never asks for more than the soil has room for, or for a zone that's switched off.
  claim result * outlook.zone.mm_per_hour.units
    <= 60 * (outlook.zone.capacity_mm - outlook.mm).units
  claim if outlook.zone.is_off(today) { result == 0 }

  zone = outlook.zone
  if zone.is_off(today) or thirst(outlook, today) <= 0 { return 0 }
  60 * (zone.capacity_mm - outlook.mm).units / zone.mm_per_hour.units
}

// Returns the thirstiest first. Empty zones all tie, so in a drought the ones listed last would
// never be watered, unless a tie went to the zone that has gone without the most.
pub fn requests(outlooks: [Outlook], today: Date) -> List<Request> {
  outlooks
    .sorted_by(outlook => (-thirst(outlook, today), -outlook.unmet.units))
    .map(outlook => Request { zone: outlook.zone, minutes: minutes_wanted(outlook, today) })
    .filter(request => request.minutes > 0)
}
