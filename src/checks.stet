// What a zone's soil went through before its latest check. That has no say in the moisture, which
// the check sets, but it gives the drying that the zone has missed.
import json { Json }
import time { Date }
import ./balance
import ./calendar { days_after }
import ./runs { Log, Run }
import ./soil { Depth, Mm, Moisture }
import ./weather { Day, Weather }
import ./zones { Zone }

// zones.csv has only a zone's latest check, so the memory keeps each until it's settled. `moisture`
// is for the morning of `from`, ahead of any check that day.
pub data History { from: Date, moisture: Moisture, checks: Map<Date, Depth> = Map() }
pub History is Json

// The weather and the runs that led up to the checks. They're private, since they're too loosely
// checked for the moisture to go by: a day may lack its weather, and a wrong row is passed over.
pub type LeadUp { weather: Weather, log: List<Run> }

// The days before a check needn't stay in weather.csv, so those that were `deleted` still count.
pub fn LeadUp.new(known: Weather, deleted: [Day], log: Log) -> LeadUp {
  LeadUp { weather: known.reverted(deleted), log: log.superseded + log.recent }
}

pub fn first(zone: Zone, unmet: Mm = 0) -> History {
  History {
    from: zone.checked_on,
    moisture: Moisture { mm: zone.checked_mm, unmet },
    checks: Map.of_pairs([(zone.checked_on, zone.checked_mm)]),
  }
}

// The check in zones.csv takes the place of any from the same day or a later one.
pub fn History.with_check(self, zone: Zone, lead_up: LeadUp) -> History {
  if zone.checked_on < @from {
    // The days in between will be replayed, so what was missed on those mustn't count twice.
    replayed = first(zone).estimate(zone, @from, lead_up)
    return first(zone, max(@moisture.unmet - replayed.unmet, 0))
  }

  var history = copy self
  history.checks.retain((date, _) => date < zone.checked_on)
  history.checks[zone.checked_on] = zone.checked_mm
  history
}

// Returns the moisture on this morning, ahead of any check that day.
pub fn History.estimate(self, zone: Zone, morning: Date, lead_up: LeadUp) -> Moisture {
  capacity = zone.capacity_mm
  own_runs = lead_up.log.filter(run => run.zone == zone.name and run.night < morning)
  var moisture = Moisture { ..@moisture, mm: min(@moisture.mm, capacity) }, date = @from
  while date < morning {
    if @checks.get(date) is some(found) {
      moisture = moisture.holding(min(found, capacity), capacity)
    }

    flows = balance.flows(zone, lead_up.weather.as_far_as_known(date), own_runs)
    moisture = soil.replay(moisture, [flows], capacity)
    date = days_after(date, 1)
  }

  moisture
}

// Returns the history with the days before this one settled.
pub fn History.since(self, zone: Zone, from: Date, lead_up: LeadUp) -> History {
  if from <= @from { return self }
  var checks = copy @checks
  checks.retain((date, _) => date >= from)
  History { from, moisture: @estimate(zone, from, lead_up), checks }
}
