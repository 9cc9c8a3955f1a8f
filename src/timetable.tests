import ./samples { lawn, slope }

fn laid_out(wanted: [(Zone, Size)], night_minutes: Size) -> Text {
  requests = wanted.map(((zone, minutes)) => Request { zone, minutes })
  cycles = lay_out(requests, night_minutes) else return "no room"
  cycles.map(cycle => "{requests[cycle.request].zone.name} {cycle.start}-{cycle.end()}").join(", ")
}

test "flat zones run in order, in one go each" {
  expect laid_out([(lawn("A"), 30), (lawn("B"), 0), (lawn("C"), 10)], 40) == "A 0-30, C 30-40"
  expect laid_out([(lawn("A"), 30), (lawn("C"), 10)], 39) == "no room"
}

test "a slope soaks between its cycles, but needs no time after the last" {
  expect laid_out([(slope("S"), 12)], 52) == "S 0-5, S 25-30, S 50-52"
  expect laid_out([(slope("S"), 12)], 51) == "no room"
}

test "other zones run while a slope soaks" {
  expect laid_out([(lawn("A"), 18), (slope("S"), 7), (slope("T"), 15)], 60)
    == "T 0-5, S 5-10, A 10-28, T 28-33, S 33-35, T 53-58"
}
