test "a day adds rain and watering, and takes away drying" {
  expect after_day(10, Flows { rain: 2.5, drying: 4, watering: 6 }, 30) == 14.5
}

test "a storm's excess isn't there to dry the next day" {
  days = [Flows { rain: 90, drying: 1, watering: 5 }, Flows { rain: 0, drying: 4, watering: 0 }]
  expect replay(Moisture { mm: 10 }, days, 30).mm == 26
}

test "empty soil owes nothing to the night's watering" {
  expect after_day(1, Flows { rain: 0, drying: 7, watering: 5 }, 30) == 5
}

test "no days leave the soil as it was" { expect replay(Moisture { mm: 12 }, [], 30).mm == 12 }

test "unmet drying adds up until the soil is half full again" {
  dry = Flows { rain: 0, drying: 4, watering: 0 }
  expect replay(Moisture { mm: 1 }, [dry, Flows { ..dry, watering: 14 }], 30)
    == Moisture { mm: 14, unmet: 7 }
  expect replay(Moisture { mm: 1 }, [dry, Flows { ..dry, watering: 15 }], 30) == Moisture { mm: 15 }
}
