// Nights that an older version of the program saved.
import ../inputs { Files, When }
import ../memory
import ../morning { plan }
import ../samples { july, zones_header }
import ../sheet { Problem }
import ./scenes { late_on_monday, morning_of, one_lawn, reloaded }

// Monday's memory, as it was saved before bookings had their hours.
const older_memory: Text = `{"planned_on":"2026-07-06","open_from":"2026-06-29","settled":{},`
  + `"counted":[],"bookings":[{"night":"2026-07-06","zone":"A","rows":1,"minutes":24}]}`

test "older memory opens, and its nights go by the present hours" {
  (row, held) = each(("2026-07-06 21:58,A,2", 240), ("2026-07-06 21:59,A,2", 0))
  expect plan(one_lawn(row), morning_of(7), memory.parse(older_memory)).allowance.held == held
}

test "a night from older memory goes by the present flow" {
  halved = Files { ..one_lawn(), zones: one_lawn().zones.replace("30,10", "15,5") }
  expect plan(halved, morning_of(7), memory.parse(older_memory)).allowance.held == 120
}

// The older plan came after 2 minutes of hand watering at 07:00, and scheduled 22 more. Returns the
// runs and minutes that are held on Tuesday, which are the same on Wednesday.
fn held_by_older_memory(runs: Str) -> List<(Int, Int)> {
  saved = older_memory
    .replace("[]", `[[{"zone":"A","start":"2026-07-06T11:00:00.000Z"},"2026-07-06"]]`)
    .replace(`"rows":1`, `"rows":2`)
  tuesday = plan(one_lawn(runs), morning_of(7), memory.parse(saved))
  wednesday = plan(one_lawn(runs), morning_of(8), reloaded(tuesday))
  expect wednesday.allowance.holds.filter(hold => hold.night == july(6)) == tuesday.allowance.holds
  tuesday.allowance.holds.map(hold => (hold.rows, hold.minutes))
}

test held_by_older_memory {
  "2026-07-06 07:00,A,2"                        => [(1, 24)]
  "2026-07-06 07:00,A,24"                       => [(1, 24)]
  "2026-07-06 07:00,A,2\n2026-07-06 14:00,A,2"  => [(1, 24)]
  "2026-07-06 07:00,A,2\n2026-07-06 22:00,A,22" => []
  "2026-07-06 07:00,A,2\n2026-07-06 22:00,A,0"  => []
}

// Monday's memory of three runs of 8 minutes, as it was saved before bookings had their lengths.
const memory_without_lengths: Text =
  older_memory.replace(`"rows":1`, `"opens":"2026-07-07T02:00:00.000Z","rows":3`)

test "a night that was saved without its lengths holds the minutes that the log lacks" {
  (minutes, held) = each((0, 240), (8, 160), (24, 0))
  files = one_lawn("2026-07-06 22:00,A,{minutes}")
  expect plan(files, morning_of(7), memory.parse(memory_without_lengths)).allowance.held == held
}

test "once the hours have opened, the same runs can be planned again, but not other lengths" {
  bank = Files { ..one_lawn(), zones: zones_header + "A,20,30,10,100,8,30,,,2026-07-06,10" }
  late = When { ..late_on_monday(), is_dry_run: false }
  again = plan(bank, late, memory.parse(memory_without_lengths)).memory
  expect again.bookings == plan(bank, morning_of(6)).memory.bookings

  longer = Files { ..bank, zones: bank.zones.replace(",8,", ",9,") }
  expect plan(longer, late, again) fails Problem { file: "runs.csv", line: none, .. }
}
