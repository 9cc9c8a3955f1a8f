// Rounds a zone's minutes for a night, so that none of its runs is too short to water. A slope runs
// for its limit each time until the last, so only that run ever has to change.
import ./park { MinRun }
import ./zones { Zone }

// Returns the minutes with a short last run made long enough, though never longer than a slope can
// absorb.
pub fn lengthen(zone: Zone, minutes: Size, shortest: MinRun) -> Size {
  claim result == lengthened(zone, minutes, shortest)
  claim has_no_short_run(zone, result, shortest)

  // It takes no water away, and adds less than one run's worth, so none at all if `shortest` is 1.
  claim minutes <= result < minutes + shortest
  claim (result == 0) == (minutes == 0)

  short = short_run(zone, minutes, shortest)
  if short == 0 { return minutes }
  minutes - short + min(shortest, zone.max_run_minutes else shortest)
}

// Returns the minutes without a short last run, for when there's no room to lengthen it.
pub fn trim(zone: Zone, minutes: Size, shortest: MinRun) -> Size {
  claim result == trimmed(zone, minutes, shortest)
  claim has_no_short_run(zone, result, shortest)

  // It leaves out no more than it has to.
  claim result <= minutes < lengthened(zone, result + 1, shortest)

  minutes - short_run(zone, minutes, shortest)
}

// Returns the last run's minutes if it's too short and could be longer, or else 0.
fn short_run(zone: Zone, minutes: Size, shortest: MinRun) -> Size {
  rest = if zone.max_run_minutes is some(longest) { minutes % longest } else { minutes }
  if rest < shortest { rest } else { 0 }
}

// No run of this zone may be shorter than this.
pub spec fn least_run(zone: Zone, shortest: MinRun) -> Int {
  if zone.max_run_minutes is some(longest) and longest < shortest { longest } else { shortest }
}

spec fn last_run(zone: Zone, minutes: Int) -> Int {
  longest = zone.max_run_minutes else return minutes
  (minutes - 1) % longest + 1
}

pub spec fn has_no_short_run(zone: Zone, minutes: Int, shortest: MinRun) -> Bool {
  minutes <= 0 or last_run(zone, minutes) >= least_run(zone, shortest)
}

pub spec fn lengthened(zone: Zone, minutes: Int, shortest: MinRun) -> Int {
  if has_no_short_run(zone, minutes, shortest) { return minutes }
  minutes - last_run(zone, minutes) + least_run(zone, shortest)
}

pub spec fn trimmed(zone: Zone, minutes: Int, shortest: MinRun) -> Int {
  if has_no_short_run(zone, minutes, shortest) { return minutes }
  minutes - last_run(zone, minutes)
}

pub proof fn one_minute_changes_nothing(zone: Zone, minutes: Size) {
  claim lengthen(zone, minutes, 1) == minutes and trim(zone, minutes, 1) == minutes
}

// Lengthening never takes a zone past a larger amount that has no short run.
pub proof fn no_step_overshoots(zone: Zone, fewer: Int, more: Int, shortest: MinRun) {
  require fewer <= more and has_no_short_run(zone, more, shortest)
  claim lengthened(zone, fewer, shortest) <= more
}
