// Water that's held for scheduled runs, and the rows that release it.
import ../bookings { Hold }
import ../inputs { Files }
import ../memory { Memory }
import ../morning { Plan, plan }
import ../samples { Settings, between, july, zones_header }
import ./scenes { Amount, Lag, morning_of, one_lawn, reloaded, slope_with, with_allowance }

// Monday's schedule has three cycles of 8 minutes. Returns the liters used and held on Tuesday.
fn used_and_held(runs: Str) -> (Int, Int) {
  bank = zones_header + "A,20,30,10,100,8,30,,,2026-07-06,10"
  monday = plan(Files { ..one_lawn(), zones: bank }, morning_of(6))
  week = plan(Files { ..one_lawn(runs), zones: bank }, morning_of(7), monday.memory).allowance
  (week.used, week.held)
}

test used_and_held {
  ""                      => (0, 240)
  "2026-07-06 22:00,A,8"  => (80, 160)
  "2026-07-06 22:00,A,24" => (240, 160)
  "2026-07-06 22:00,A,24\n2026-07-06 22:38,A,0\n2026-07-06 23:16,A,0" => (240, 0)
  "2026-07-06 22:00,A,90\n2026-07-06 22:38,A,0" => (900, 80)
  "2026-07-06 22:00,A,90\n2026-07-06 22:38,A,0\n2026-07-06 23:16,A,0" => (900, 0)
  "2026-07-06 22:00,A,8\n2026-07-06 22:38,A,3\n2026-07-06 23:16,A,0" => (110, 0)
}

test "a morning's hand watering doesn't pass for that night's report" {
  files = one_lawn("2026-07-06 07:00,A,2")
  monday = plan(files, morning_of(6))
  expect monday.schedule.liters() == 220
  expect plan(files, morning_of(7), monday.memory).allowance.held == 220
}

// Watering before the hours open. It's logged some mornings later, and after some more its minutes
// are corrected, or its row is deleted.
data ValveTest { minutes: Amount, log_lag: Lag, corrected: Amount?, correction_lag: Lag }

fn ValveTest.logged_after(self, mornings: Int) -> Amount? {
  if mornings < @log_lag { return none }
  if mornings <= @log_lag + @correction_lag { @minutes } else { @corrected }
}

table Opening | clock: Str {
  evening     | "20:00"
  late        | "22:00"
  small_hours | "02:00"
}

// One day of a crew that tests its valve, and reports the scheduled runs late.
data Shift {
  opening: Opening,
  morning_test: ValveTest,  // At 07:00, so it may be logged before that day's plan.
  last_test: ValveTest,
  spare_minutes: Lag,     // Between the end of the last test and the opening.
  report_lags: [Lag; 3],  // The scheduled runs take these in turn.
  is_stuck: Bool,         // The scheduled runs don't happen, and are logged as 0 minutes.
}

test "whatever is tested before the hours open, just the unreported runs are held" (
  shifts: [Shift; 7],
  is_slope: Bool,
) {
  var plans = List<Plan>(), before: Memory? = none
  for today, current in shifts {
    var rows = List<(Moment, Int)>(), holds = List<Hold>()
    for day, shift in shifts[..today + 1] {
      if shift.morning_test.logged_after(today - day) is some(minutes) {
        rows.push((morning_of(6 + day).now - 1h, minutes))
      }
    }

    for day, earlier in plans {
      shift = shifts[day]
      mornings = today - day - 1
      if shift.last_test.logged_after(mornings) is some(minutes) {
        longest = max(shift.last_test.minutes, shift.last_test.corrected else 0)
        rows.push((earlier.night.opens - 1m * max(longest + shift.spare_minutes, 1), minutes))
      }

      // A row from before the plan that gives way to one of the same minutes has been corrected.
      cycles = earlier.schedule.cycles
      morning = shift.morning_test
      is_gone = morning.log_lag == 0 and morning.logged_after(today - day) is none
      var missing = 0, is_moved = false
      for at, cycle in cycles {
        if mornings >= shift.report_lags[at % 3] {
          minutes = if shift.is_stuck { 0 } else { cycle.minutes }
          rows.push((earlier.night.opens + 1m * cycle.start, minutes))
          if is_gone and minutes == morning.minutes { is_moved = true }
        } else {
          missing += 1
        }
      }

      // A slope's longest runs are its first ones.
      if is_moved { missing += 1 }
      if missing > 0 {
        minutes = cycles[..missing].sum(cycle => cycle.minutes)
        holds.push(Hold { night: july(6 + day), zone: "A", rows: missing, minutes })
      }
    }

    var files = one_lawn(rows.map(((start, minutes)) => "{start},A,{minutes}\n").join(""))
    files.park = Settings {
      ..with_allowance(2000),
      hours: between(current.opening.clock, "06:00"),
    }.file_text()

    soak = if is_slope { "8,30" } else { "," }
    files.zones = zones_header + "A,20,30,10,400,{soak},,,2026-07-06,10"

    made = plan(files, morning_of(6 + today), before, forget_runs: true)
    used = 10 * rows.sum(row => row.1)
    held = 10 * holds.sum(hold => hold.minutes)
    expect made.allowance.holds == holds
    expect (made.allowance.used, made.allowance.held) == (used, held)
    expect made.schedule.liters() <= max(2000 - used - held, 0)
    before = reloaded(made)
    plans.push(made)
  }
}

type Limit = Int where 4 <= it <= 20

// How long a scheduled run really took, and how many mornings late it's logged.
data Outcome { minutes: Amount, lag: Lag }

// One day on a slope whose limit keeps changing. Its scheduled runs take the outcomes in turn.
data Stint { limit: Limit, outcomes: [Outcome; 4] }

test "however long the logged runs took, what's held covers the missing ones" (stints: [Stint; 7]) {
  var plans = List<Plan>(), before: Memory? = none
  for today, current in stints {
    var rows = List<(Moment, Int)>(), holds = List<Hold>(), missing_minutes = 0
    for day, earlier in plans {
      var hold = Hold { night: july(6 + day), zone: "A", rows: 0, minutes: 0 }
      for at, cycle in earlier.schedule.cycles {
        outcome = stints[day].outcomes[at % 4]
        if day + outcome.lag < today {
          rows.push((earlier.night.opens + 1m * cycle.start, outcome.minutes))
        } else {
          missing_minutes += cycle.minutes

          // A slope's longest runs are its first ones.
          hold.minutes += earlier.schedule.cycles[hold.rows].minutes
          hold.rows += 1
        }
      }

      if hold.rows > 0 { holds.push(hold) }
    }

    made = plan(slope_with(current.limit, rows), morning_of(6 + today), before)
    expect made.allowance.held >= 10 * missing_minutes
    expect made.schedule.liters() <= max(2000 - 10 * (rows.sum(row => row.1) + missing_minutes), 0)
    expect made.allowance.holds == holds
    before = reloaded(made)
    plans.push(made)
  }
}
