// A second plan for the same night.
import ../inputs { When }
import ../morning { plan }
import ../sheet { Problem }
import ./scenes { morning_of, one_lawn, with_hours }

test "a night goes by the hours of its last plan" {
  first = plan(one_lawn(), morning_of(6))
  later = one_lawn(settings: with_hours("23:00", "06:00"))
  second = plan(later, morning_of(6), first.memory)
  tested = one_lawn("2026-07-06 22:30,A,2")
  expect plan(tested, morning_of(7), first.memory).allowance.held == 0
  expect plan(tested, morning_of(7), second.memory).allowance.held == 240
}

// Monday's plan has 24 minutes at 22:00. Says if another can be saved that many minutes later.
fn can_plan_again(minutes: Int, runs: Str, rain: Int) -> Bool {
  first = plan(one_lawn(), morning_of(6))
  now = first.night.opens + 1m * minutes
  files = one_lawn(runs, "2026-07-06,forecast,{rain},2")
  _ = plan(files, When { ..morning_of(6), now, is_dry_run: false }, first.memory) catch Problem {
    file: "runs.csv",
    line: none,
    ..,
  } {
    return false
  }

  true
}

test can_plan_again {
  -1, "", 6                      => true
  0, "", 6                       => false
  0, "", 1                       => false
  0, "", 0                       => true
  30, "2026-07-06 14:00,A,24", 6 => false
  30, "2026-07-06 22:00,A,24", 6 => true
  30, "2026-07-06 22:00,A,0", 6  => true
  10_079, "", 6                  => false
  10_080, "", 6                  => true
}
