// How much of this week's water is left.
import time { Date }
import ./calendar
import ./park { Liters, Park }
import ./runs { Run }
import ./zones { Zone }

pub data Allowance { week_start: Date, weekly: Liters, used: Liters }

// The crew may have run more than the week allows, and then nothing is left.
pub fn Allowance.left(self) -> Liters { max(@weekly - @used, 0) }

pub fn this_week(park: Park, zones: [Zone], runs: [Run], today: Date) -> Allowance {
  week_start = calendar.week_start(today, park.week_starts)
  flows = Map.of(zones, zone => (zone.name, zone.liters_per_minute))
  used = runs
    .filter(run => run.night >= week_start)
    .sum(run => run.minutes * (flows.get(run.zone) else panic("the log has only known zones")))
  Allowance { week_start, weekly: park.weekly_liters, used }
}
