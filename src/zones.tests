import ./samples { july, lawn, zones_header }

fn problem_with(rows: Str) -> Text {
  _ = parse(zones_header + rows, july(6)) catch e { return e.describe() }
  "none"
}

test "spaces and a spreadsheet's blank rows are ignored" {
  text = zones_header + ",,,,,,,,,,\r\n Front lawn , 20,30,10,100,,,,,2026-07-06,10\r\n"
  expect parse(text, july(6)) == [lawn("Front lawn")]
}

test "a misspelled heading can't turn a slope into a flat lawn" {
  expect parse(zones_header.replace("soak_minutes", "soak"), july(6)) fails Problem {
    message: "there's no column soak_minutes",
    ..,
  }
}

test "a zone is young, or off, through its last day" {
  zone = Zone { ..lawn("A"), young_until: july(7), off_until: july(9) }
  expect zone.is_young(july(7)) and not zone.is_young(july(8))
  expect zone.is_off(july(9)) and not zone.is_off(july(10))
}

test "a name is used once" {
  expect problem_with("A,20,30,10,100,,,,,2026-07-06,10\n".repeat(2))
    == "zones.csv, line 3: A is listed twice"
}

test "an impossible zone is refused" {
  (row, message) = each(
    (",20,30,10,100,,,,,2026-07-06,10", "name must be printable text"),
    ("A,0,30,10,100,,,,,2026-07-06,0", "capacity_mm must be above 0"),
    ("A,20,0,10,100,,,,,2026-07-06,10", "mm_per_hour must be above 0"),
    ("A,20,30,0,100,,,,,2026-07-06,10", "liters_per_minute must be 1 to 1000000"),
    ("A,20,30,10,100,5,,,,2026-07-06,10", "a slope needs both max_run_minutes and soak_minutes"),
    ("A,20,30,10,100,,,,,2026-07-06,21", "checked_mm can't be above capacity_mm"),
    ("A,20,30,10,100,,,,,2026-07-07,10", "checked_on is after 2026-07-06"),
  )
  expect problem_with(row) == "zones.csv, line 2: {message}"
}
