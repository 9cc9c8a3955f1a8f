import ./samples { hours, july, lawn, logged, new_york, runs_header }

test "a night has the day before it and the small hours after it" {
  runs = logged([
    "2026-07-07 05:59,A,1",
    "2026-07-06 14:00,A,2",
    "2026-07-06 22:00,A,4",
    "2026-07-06 22:00,B,8",
    "2026-07-07 06:00,A,16",
  ])
  expect minutes_run(runs, "A", july(6)) == 7
  expect minutes_run(runs, "A", july(7)) == 16
  expect minutes_run(runs, "B", july(6)) == 8
}

test "a start may give its offset from UTC" {
  start = each("09:00Z", "09:00+00:00", "05:00-04:00")
  expect logged(["2026-07-07 {start},A,1"])[0].night == july(6)
}

test "a run's end isn't taken for its offset" {
  expect logged(["2026-07-06 14:00-14:02,A,2"]) fails Problem { line: some(2), .. }
}

test "whatever time follows a start, the row is refused or starts when it says" {
  (dash, colon) = (each("-", " -", " - ", "/"), each(":", ""))
  minutes = each(0, 20, 60, 240)
  for start in 0..1440 by 20 {
    end = (start + minutes) % 1440
    written = "2026-07-06 {clock(start, ":")}"
    log = logged(["{written}{dash}{clock(end, colon)},A,{minutes}"]) catch Problem(_) { continue }
    expect new_york().format("%F %R", log[0].start) == written
  }
}

fn clock(minute: Int, colon: Str) -> Text {
  "{(minute / 60).zero_pad(2)}{colon}{(minute % 60).zero_pad(2)}"
}

test "the same water can't be logged twice" {
  again = each("2026-07-06 22:00,A,10", "2026-07-06 22:00,A,0", "2026-07-06 22:09,A,5")
  expect logged(["2026-07-06 22:00,A,10", "2026-07-06 22:05,B,1", again]) fails Problem {
    line: some(4),
    message: "this repeats or overlaps the run on line 2",
    ..,
  }

  expect logged(["2026-07-06 22:00,A,10", "2026-07-06 22:10,A,5"]).size == 2
}

test "a row of 0 between two runs doesn't hide their overlap" {
  rows = ["2026-07-06 22:00,A,10", "2026-07-06 22:05,A,0", "2026-07-06 22:09,A,5"]
  expect logged(rows[..2]).size == 2
  expect logged(rows) fails Problem {
    line: some(4),
    message: "this repeats or overlaps the run on line 2",
    ..,
  }
}

type Few = Int where 0 <= it <= 9
data Logged { is_other_zone: Bool, minute: Few, minutes: Few? }

test "a log is refused just if a zone has two rows with one start, or waters twice in a minute" (
  rows: [Logged; 4],
) {
  var starts = Set<(Text, Int)>(), wet = Set<(Text, Int)>(), lines = List<Text>(), is_fine = true
  for row in rows {
    zone: Text = if row.is_other_zone { "B" } else { "A" }
    minutes = row.minutes else 0
    lines.push("2026-07-06 22:0{row.minute},{zone},{minutes}")
    if not starts.add((zone, row.minute)) { is_fine = false }
    for minute in row.minute..row.minute + minutes {
      if not wet.add((zone, minute)) { is_fine = false }
    }
  }

  text = lines.join("\n")
  if is_fine {
    expect logged([text]).size == rows.size
  } else {
    expect logged([text]) fails Problem { .. }
  }
}

test "a run that lies ahead isn't one that ran" {
  expect logged(["2026-07-30 23:50,A,10"]).size == 1
  expect logged(["2026-07-30 23:50,A,11"]) fails Problem {
    message: "this run can't have ended yet",
    ..,
  }
}

test "an unknown zone is refused, unless its night no longer matters" {
  expect logged(["2026-07-01 22:00,C,5"]) fails Problem { message: "there's no zone C", .. }
  expect logged(["2026-06-30 22:00,C,5"]).is_empty()
}

test "an unreadable row is refused" {
  row = each("2026-07-06,A,5", "22:00,A,5", "2026-07-06 22:00,A,-5", "2026-07-06 22:00,A,2.5")
  expect logged([row]) fails Problem { line: some(2), .. }
}

fn start_in_new_york(written: Str) -> Text {
  context = Context {
    hours: hours("22:00", "06:00"),
    time_zone: new_york(),
    open_from: Date { year: 2026, month: 1, day: 1 },
    first_night: Date { year: 2026, month: 1, day: 1 },
    tonight: Date { year: 2027, month: 1, day: 1 },
    now: Date { year: 2027, month: 1, day: 1 }.start_of_day(),
  }

  log = parse("{runs_header}{written},A,5", [lawn("A")], context)
  new_york().format("%R %Z", log.recent[0].start)
}

test start_in_new_york {
  "2026-11-01 01:10"       => "01:10 EDT"
  "2026-11-01 01:10-05:00" => "01:10 EST"
  "2026-03-08 02:10"       => "03:10 EDT"
}
