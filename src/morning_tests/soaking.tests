// A slope's pause after a logged run.
import ../inputs { Files, When }
import ../morning { plan }
import ../samples { zones_header }
import ./scenes { morning_of, one_lawn }

test "a slope that has just been watered soaks before its first scheduled run" {
  bank = zones_header + "A,20,30,10,100,8,30,,,2026-07-06,4"
  files = Files { ..one_lawn("2026-07-06 21:45,A,8"), zones: bank }
  made = plan(files, When { ..morning_of(6), now: morning_of(6).now + 13h + 55m })
  expect made.schedule.cycles[0].start == 23
}

test "a long pause reaches into the next night, and other zones run meanwhile" {
  (minutes, starts) = each((8, [(1, 0), (0, 28)]), (0, [(0, 0), (1, 8)]))
  listed = zones_header + "A,20,30,10,100,8,1440,,,2026-07-06,4\nB,20,30,10,100,,,,,2026-07-06,12"
  made = plan(Files { ..one_lawn("2026-07-06 22:20,A,{minutes}"), zones: listed }, morning_of(7))
  expect made.schedule.cycles.map(cycle => (Int(cycle.request), Int(cycle.start))) == starts
}
