import ./samples { july, lawn }

fn established(name: Str, mm: Depth) -> Outlook { Outlook { zone: lawn(name), mm } }

fn young(name: Str, mm: Depth) -> Outlook {
  Outlook { zone: Zone { ..lawn(name), young_until: july(20) }, mm }
}

fn queue(outlooks: [Outlook]) -> Text {
  requests(outlooks, july(6)).map(request => "{request.zone.name} {request.minutes}").join(", ")
}

test "a zone is refilled once it would fall below its mark" {
  expect queue([established("A", 10), young("B", 15)]) == ""
  expect queue([established("A", 9.99), young("B", 14.99)]) == "A 20, B 10"
}

test "a young zone goes before a drier established one, but not before a parched one" {
  expect queue([established("A", 7), young("B", 10), established("C", 2)]) == "C 36, B 20, A 26"
}

test "dryness is a share of each zone's own capacity" {
  deep = Outlook { zone: Zone { ..lawn("Deep"), capacity_mm: 100 }, mm: 40 }
  expect queue([deep, established("Thin", 6)]) == "Thin 28, Deep 120"
}

test "a zone that's switched off asks for nothing" {
  expect queue([Outlook { zone: Zone { ..lawn("A"), off_until: july(6) }, mm: 0 }]) == ""
}

test "a zone that wouldn't last is refilled as of tomorrow, and goes in tomorrow's order" {
  lasts = Outlook { ..established("A", 16), lowest: 10 }
  plunges = Outlook { ..established("B", 15), lowest: 0 }
  dips = Outlook { ..established("C", 12), lowest: 9.99 }
  expect queue([lasts, plunges, dips]) == "C 16, B 10"
}

test "an established zone leaves room for rain before rounding, and a young one asks in full" {
  expect queue([Outlook { ..established("A", 8.8), net_rain: 2.2 }]) == "A 18"
  expect queue([Outlook { ..established("A", 8.8), net_rain: 2.21 }]) == "A 17"
  expect queue([Outlook { ..young("B", 8), net_rain: 50 }]) == "B 24"
}

test "a zone only waits for rain if that took away its whole request" {
  rainy = Outlook { ..established("A", 8), net_rain: 11.51 }
  expect waits_for_rain(rainy, july(6))
  expect waits_for_rain(Outlook { ..rainy, net_rain: 90 }, july(6))
  expect not waits_for_rain(Outlook { ..rainy, net_rain: 11.5 }, july(6))
  expect not waits_for_rain(Outlook { ..rainy, mm: 10 }, july(6))

  // It's below its mark, but has no room for a minute.
  expect not waits_for_rain(Outlook { ..rainy, mm: 19.6, lowest: 0 }, july(6))
}
