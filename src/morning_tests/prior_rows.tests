// Rows that were logged before their night was planned, and are corrected afterwards.
import ../morning { plan }
import ./scenes {
  Amount, Lag, Plot, late_on_monday, lawns, morning_of, one_lawn, park_with_flows, reloaded,
  slope_with,
}

// Late on Monday, a plan is made with one log. Returns the minutes held on Tuesday with the other.
// After a run of 5 minutes the plan has one of 31, and after 6 it has one of 30.
fn held_after_correction(first: Str, corrected: Str) -> Int {
  drier = "2026-07-06,forecast,0,8"
  late = late_on_monday()
  monday = plan(one_lawn(first, drier), late)
  tuesday = plan(one_lawn(corrected, drier), morning_of(7), monday.memory, forget_runs: true)
  tuesday.allowance.holds.sum(hold => hold.minutes)
}

test held_after_correction {
  "2026-07-06 14:00,A,5", "2026-07-06 14:00,A,480" => 31
  "2026-07-06 14:00,A,5", "2026-07-06 14:00,A,0"   => 31
  "2026-07-06 14:00,A,5", ""                       => 31
  "2026-07-06 14:00,A,5", "2026-07-06 22:00,A,0"   => 0
  "2026-07-06 21:55,A,6", "2026-07-06 21:55,A,5"   => 30
  "2026-07-06 21:55,A,5", "2026-07-06 21:55,A,6"   => 31
  "2026-07-06 22:00,A,5", "2026-07-06 22:00,A,5"   => 31
  "2026-07-06 22:00,A,5", "2026-07-06 22:05,A,5"   => 31
  "2026-07-06 22:00,A,5", "2026-07-06 22:00,A,36"  => 31
  "2026-07-06 10:30,A,5", "2026-07-06 22:30,A,5"   => 31
}

test "after a row from before the plan is corrected, one more of 0 minutes releases the run" {
  (first, corrected) = each(("22:00,A,5", "22:00,A,36"), ("10:30,A,5", "22:30,A,5"))
  released = "2026-07-06 {corrected}\n2026-07-06 23:00,A,0"
  expect held_after_correction("2026-07-06 {first}", released) == 0
}

// Late on Monday, a plan is made with one run of A logged, and gives B 24 minutes. Returns the
// minutes held for B on Tuesday, with this log.
fn held_for_the_other_zone(corrected: Str) -> Int {
  late = late_on_monday()
  monday = plan(lawns("AB", "2026-07-06 22:00,A,5"), late)
  tuesday = plan(lawns("AB", corrected), morning_of(7), monday.memory, forget_runs: true)
  tuesday.allowance.holds.filter(hold => hold.zone == "B").sum(hold => hold.minutes)
}

test held_for_the_other_zone {
  "2026-07-06 22:00,B,5"                       => 24
  "2026-07-06 22:00,B,5\n2026-07-06 23:00,B,0" => 0
  "2026-07-06 22:00,A,5\n2026-07-06 22:00,B,5" => 0
  "2026-07-06 22:00,B,24"                      => 0
}

// A short run that starts between 21:50 and 22:15, so it may be early or not.
data Extra { start: Amount, minutes: Lag }

fn Extra.is_early(self) -> Bool { @start < 10 and @start + @minutes <= 10 }

fn Extra.row(self) -> (Moment, Int) { (morning_of(6).now + 13h + 1m * (50 + @start), @minutes) }

test "however a row from before the plan is corrected, each run still needs a row of its own" (
  first: Extra,
  drawn: Extra,
  reported: Lag,
) {
  late = late_on_monday()
  monday = plan(slope_with(15, [first.row()]), late)
  cycles = monday.schedule.cycles
  expect cycles.size == 3

  // An early row that keeps neither its start nor its minutes is a deleted row and a new one.
  is_moved = drawn.start != first.start
  corrected = if is_moved and first.is_early() {
    Extra { ..first, start: drawn.start }
  } else {
    drawn
  }

  var rows: List<(Moment, Int)> = [corrected.row()]
  for at in 0..reported { rows.push((late.now + 1h * at, 15)) }

  // Nor can a new early row release anything by passing for one that was in the hours.
  has_left_the_hours = is_moved and corrected.is_early() and not first.is_early()
  missing = if has_left_the_hours { 4 - reported } else { 3 - reported }
  tuesday = plan(slope_with(15, rows), morning_of(7), monday.memory, forget_runs: true)
  expect tuesday.allowance.held == 10 * cycles.first_items(missing).sum(cycle => cycle.minutes)
}

test "whichever zone a row from before the plan is moved to, the whole schedule stays held" (
  extra: Extra,
  from: Plot,
  to: Plot,
) {
  (start, minutes) = extra.row()
  var files = park_with_flows(Plot.all, [30, 10, 7], [])
  files.runs.add("{start},{from.name},{minutes}")
  monday = plan(files, late_on_monday())

  files.runs = files.runs.replace(from.name, to.name)
  var before = monday.memory, scheduled = monday.schedule.liters()
  for day in 7..=12 {
    made = plan(files, morning_of(day), before, forget_runs: true)
    expect made.allowance.held == scheduled
    scheduled += made.schedule.liters()
    before = reloaded(made)
  }
}
