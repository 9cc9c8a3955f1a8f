import ./samples { lawn, slope }

fn laid_out(wanted: [(Zone, Size)], night_minutes: Size) -> Text {
  requests = wanted.map(((zone, minutes)) => Request { zone, minutes })
  cycles = lay_out(requests, night_minutes) else return "no room"
  cycles.map(cycle => "{requests[cycle.request].zone.name} {cycle.start}-{cycle.end()}").join(", ")
}

test "flat zones run in order, in one go each" {
  expect laid_out([(lawn("A"), 30), (lawn("B"), 0), (lawn("C"), 10)], 40) == "A 0-30, C 30-40"
  expect laid_out([(lawn("A"), 30), (lawn("C"), 10)], 39) == "no room"
}

test "a slope soaks between its cycles, but needs no time after the last" {
  expect laid_out([(slope("S"), 12)], 52) == "S 0-5, S 25-30, S 50-52"
  expect laid_out([(slope("S"), 12)], 51) == "no room"
}

test "other zones run while a slope soaks" {
  expect laid_out([(lawn("A"), 18), (slope("S"), 7), (slope("T"), 15)], 60)
    == "T 0-5, S 5-10, A 10-28, T 28-33, S 33-35, T 53-58"
}

// Another zone runs from 10 to 20, from 24 to 50 and from 70 to 80.
fn fitted(zone: Zone, minutes: Size, ready_at: Size) -> Text {
  busy =
    [(10, 10), (24, 26), (70, 10)].map(each => Cycle { request: 0, start: each.0, minutes: each.1 })
  cycles = fit_in(
    busy,
    [Request { zone: lawn("B"), minutes: 46 }],
    Request { zone, minutes, ready_at },
    90,
  ) else return "no room"
  expect cycles.filter(cycle => cycle.request == 0) == busy
  cycles.filter(cycle => cycle.request == 1).map(cycle => "{cycle.start}-{cycle.end()}").join(", ")
}

test "a flat zone takes the first idle time that holds all of it" {
  expect fitted(lawn("A"), 10, 0) == "0-10" and fitted(lawn("A"), 11, 0) == "50-61"
  expect fitted(lawn("A"), 21, 0) == "no room"
}

test "in idle time a slope keeps its pauses, and only its last run is short" {
  expect fitted(slope("S"), 15, 0) == "0-5, 50-55, 80-85"
  expect fitted(slope("S"), 4, 7) == "20-24" and fitted(slope("S"), 9, 7) == "50-55, 80-84"
  expect fitted(slope("S"), 11, 7) == "no room"
}
