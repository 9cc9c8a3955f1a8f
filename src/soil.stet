// The soil as a bucket: rain and sprinklers fill it, drying empties it, and any excess drains away.
import json { Json }

// A depth of water in millimeters.
pub type Mm = Decimal(2)

// A depth that someone typed. Ten meters is beyond any real soil or storm.
pub type Depth = Mm where 0 <= it <= 10_000

// The water that reached or left one zone in a day and the night after it.
pub data Flows { rain: Mm, drying: Mm, watering: Mm }
  where rain >= 0 and drying >= 0 and watering >= 0

// Returns the next morning's moisture. Sprinklers run after the day's weather, so drying that
// found the soil empty takes nothing from them.
pub fn after_day(moisture: Depth, flows: Flows, capacity: Depth) -> Depth {
  claim 0 <= result <= capacity

  // No water comes from nowhere, and none is lost except by drying or by overflowing.
  claim result <= moisture + flows.rain + flows.watering
  claim result == capacity or result >= moisture + flows.rain + flows.watering - flows.drying

  // Drying takes its full amount from soil that has it.
  claim if flows.drying <= moisture + flows.rain {
    result <= moisture + flows.rain + flows.watering - flows.drying
  }

  evening = (moisture + flows.rain - flows.drying).clamp(0, capacity)
  min(evening + flows.watering, capacity)
}

// One zone's soil. `unmet` is the drying that has found it empty since it was last half full. It's
// no debt against `mm`, but it tells a zone that has been dry for weeks from one that just ran dry.
pub data Moisture { mm: Depth, unmet: Mm = 0 } where unmet >= 0
pub Moisture is Json

// Returns the soil once a day or a check has left it with this much water.
pub fn Moisture.holding(self, mm: Depth, capacity: Depth) -> Moisture {
  claim result.mm == mm
  claim result.unmet == if 2 * mm.units < capacity.units { @unmet } else { 0 }

  is_half_full = mm * 2 >= capacity
  Moisture { mm, unmet: if is_half_full { 0 } else { @unmet } }
}

// Returns the moisture on the morning after these consecutive days.
pub fn replay(opening: Moisture, days: [Flows], capacity: Depth) -> Moisture {
  require opening.mm <= capacity

  claim 0 <= result.mm <= capacity
  claim result.mm == day_by_day(opening.mm, days, capacity)

  var moisture = opening
  for flows in days {
    moisture.unmet += max(flows.drying - flows.rain - moisture.mm, 0)
    moisture = moisture.holding(after_day(moisture.mm, flows, capacity), capacity)
  }

  moisture
}

pub spec fn day_by_day(opening: Depth, days: [Flows], capacity: Depth) -> Depth {
  last = days.last() else return opening
  before = day_by_day(opening, days[..days.size - 1], capacity)
  min(max(before + last.rain - last.drying, 0) + last.watering, capacity)
}

// Remembering one morning's moisture and going on from there loses nothing.
pub proof fn resuming_changes_nothing(opening: Depth, days: [Flows], at: Size, capacity: Depth) {
  require at <= days.size
  claim day_by_day(day_by_day(opening, days[..at], capacity), days[at..], capacity)
    == day_by_day(opening, days, capacity)

  if at < days.size {
    resuming_changes_nothing(opening, days[..days.size - 1], at, capacity)
  }
}
