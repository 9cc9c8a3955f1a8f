// Rounds a zone's minutes for a night, so that none of its runs is too short to water. A slope runs
// for its limit each time until the last, so only that run ever has to change.
import ./park { MinRun }
import ./zones { Zone }

// Returns the minutes with a short last run made long enough, though never longer than a slope can
// absorb.
pub fn lengthen(zone: Zone, minutes: Size, shortest: MinRun) -> Size {
  short = short_run(zone, minutes, shortest)
  if short == 0 { return minutes }
  minutes - short + min(shortest, zone.max_run_minutes else shortest)
}

// Returns the minutes without a short last run, for when there's no room to lengthen it.
pub fn trim(zone: Zone, minutes: Size, shortest: MinRun) -> Size {
  minutes - short_run(zone, minutes, shortest)
}

// Returns the last run's minutes if it's too short and could be longer, or else 0.
fn short_run(zone: Zone, minutes: Size, shortest: MinRun) -> Size {
  rest = if zone.max_run_minutes is some(longest) { minutes % longest } else { minutes }
  if rest < shortest { rest } else { 0 }
}
