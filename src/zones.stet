// The park's zones: their soil, their sprinklers and what's planted in them.
import csv
import time { Date }
import ./sheet { Problem }
import ./soil { Depth, Mm }

pub const file = "zones.csv"

pub type Name = Text
  where not it.is_empty() and it.chars.all(c => not c.is_unsafe_to_print()),
    "must be printable text"

// These bounds are far beyond any real sprinkler's, and keep the arithmetic in range.
pub type Flow = Int where 1 <= it <= 1_000_000
pub type Percent = Int where 0 <= it <= 1000
pub type Span = Int where 1 <= it <= 1440

pub data Zone {
  name: Name,
  capacity_mm: Depth,
  mm_per_hour: Depth,
  liters_per_minute: Flow,
  drying_percent: Percent,  // This zone's share of the park's drying, which is less in the shade.
  max_run_minutes: Span?,   // The longest that a slope can be watered before it sheds water.
  soak_minutes: Span?,      // The pause that it then needs.
  young_until: Date?,
  off_until: Date?,
  checked_on: Date,  // On this morning, someone found `checked_mm` of water in the soil.
  checked_mm: Depth,
}
  where capacity_mm > 0, "capacity_mm must be above 0",
    mm_per_hour > 0, "mm_per_hour must be above 0",
    checked_mm <= capacity_mm, "checked_mm can't be above capacity_mm",
    (max_run_minutes is none) == (soak_minutes is none),
    "a slope needs both max_run_minutes and soak_minutes"

Zone is csv.Csv

pub fn Zone.is_young(self, today: Date) -> Bool { @young_until is some(last) and today <= last }

pub fn Zone.is_off(self, today: Date) -> Bool { @off_until is some(last) and today <= last }

// Returns what a day of the park's drying takes from this zone.
pub fn Zone.share_of(self, drying: Depth) -> Mm {
  claim result.units == (drying.units * @drying_percent + 50) / 100

  drying.mul_div(@drying_percent, 100, :half_up)
    else panic("a depth and a percentage are both small")
}

pub fn parse(text: Str, today: Date) -> List<Zone> {
  claim if succeeds { result == sheet.rows<Zone>(file, text).map(row => row.value) }
  claim if succeeds { result.all_distinct(zone => zone.name) }

  rows = sheet.rows<Zone>(file, text)
  var zones = List<Zone>(), names = Set<Text>()
  for row in rows {
    invariant zones.all_distinct(each => each.name) and zones.all(each => names.has(each.name))

    zone = row.value
    if not names.add(zone.name) {
      fail Problem { file, line: row.line, message: "{zone.name} is listed twice" }
    }

    if zone.checked_on > today {
      fail Problem { file, line: row.line, message: "checked_on is after {today}" }
    }

    zones.push(zone)
  }

  zones
}
