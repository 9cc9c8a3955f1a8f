test "a day adds rain and watering, and takes away drying" {
  expect after_day(10, Flows { rain: 2.5, drying: 4, watering: 6 }, 30) == 14.5
}

test "a storm's excess isn't there to dry the next day" {
  days = [Flows { rain: 90, drying: 1, watering: 5 }, Flows { rain: 0, drying: 4, watering: 0 }]
  expect replay(10, days, 30) == 26
}

test "empty soil owes nothing to the night's watering" {
  expect after_day(1, Flows { rain: 0, drying: 7, watering: 5 }, 30) == 5
}

test "no days leave the soil as it was" { expect replay(12, [], 30) == 12 }
