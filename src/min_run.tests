import ./samples { lawn, slope }

test "a flat zone's one run is lengthened, unless it has none" {
  expect [0, 1, 2, 3, 4, 61].map(minutes => lengthen(lawn("A"), minutes, 3)) == [0, 3, 3, 3, 4, 61]
}

test "only a slope's last run is lengthened" {
  expect [0, 1, 5, 10, 11, 12, 13, 14].map(minutes => lengthen(slope("S"), minutes, 3))
    == [0, 3, 5, 10, 13, 13, 13, 14]
}

test "no run is lengthened past its slope's limit" {
  shortest: MinRun = each(5, 6, 60)
  expect [0, 1, 5, 6, 14].map(minutes => lengthen(slope("S"), minutes, shortest))
    == [0, 5, 5, 10, 15]
}

test "trimming leaves out a short last run, and nothing else" {
  expect [0, 2, 3, 4].map(minutes => trim(lawn("A"), minutes, 3)) == [0, 0, 3, 4]
  expect [2, 3, 10, 12, 13].map(minutes => trim(slope("S"), minutes, 3)) == [0, 3, 10, 10, 13]
  expect [4, 5, 14].map(minutes => trim(slope("S"), minutes, 60)) == [0, 5, 10]
}
