import time { Date }
import tzdata
import ./inputs { Files, When }
import ./samples { runs_header, weather_header, zones_header }

// A deep, empty lawn wants more than any night has. Returns its printed start, end and minutes.
fn whole_night(place: Str, date: Str, from: Str, until: Str) -> Text {
  time_zone = tzdata.load(place) else panic("that's not a time zone")
  today = Date.parse(date) else panic("that's not a date")
  settings = `{"weekly_liters": 9000, "hours": {"from": "FROM", "until": "UNTIL"}}`
  files = Files {
    park: settings.replace("FROM", from).replace("UNTIL", until),
    zones: zones_header + "Deep,1000,10,1,100,,,,,{date},0",
    weather: weather_header + "{date},forecast,0,1",
    runs: runs_header,
  }

  plan = morning.plan(files, When { today, now: time_zone.start_of_day(today) + 8h, time_zone })
  (_, some(below_heading)) = text(plan, time_zone).cut_text("Minutes  Liters\n") else return "none"
  cells = below_heading.lines()[0].words().filter(cell => cell != "Deep")
  cells[..cells.size - 1].join(" ")
}

test whole_night {
  "Asia/Kathmandu", "2026-07-06", "22:00", "06:00"      => "22:00 06:00 480"
  "Europe/London", "2026-12-31", "00:00", "04:30"       => "00:00 04:30 270"
  "Europe/London", "2028-02-28", "19:15", "00:00"       => "19:15 00:00 285"
  "America/New_York", "2026-03-07", "02:00", "06:00"    => "03:00 06:00 180"
  "America/New_York", "2026-03-07", "22:00", "02:30"    => "22:00 01:30 210"
  "America/New_York", "2026-03-07", "02:10", "02:50"    => "none"
  "America/New_York", "2026-10-31", "22:00", "06:00"    => "22:00 EDT 06:00 EST 540"
  "America/New_York", "2026-10-31", "01:30", "03:00"    => "01:30 EST 03:00 EST 90"
  "America/New_York", "2026-10-31", "22:00", "01:30"    => "22:00 EDT 01:30 EDT 210"
  "America/Santiago", "2026-04-04", "22:00", "06:00"    => "22:00 -03 06:00 -04 540"
  "America/Santiago", "2026-09-05", "22:00", "06:00"    => "22:00 -04 06:00 -03 420"
  "Australia/Lord_Howe", "2026-10-03", "22:00", "06:00" => "22:00 +1030 06:00 +11 450"
}
