// What one morning leaves for the next.
import json { Json }
import time { Date }
import ./balance { Level }
import ./sheet { Problem }
import ./soil { Depth }
import ./zones { Zone }

pub const file = "soil.json"

pub data Memory {
  planned_on: Date,
  open_from: Date,  // Each morning replays from this day. The ones before it are settled.
  settled_mm: Map<Text, Depth> = Map(),  // Each zone's moisture on the morning of `open_from`.
} where open_from <= planned_on

Memory is Json { is_saved = true }

pub fn parse(saved: [u8]) -> Memory {
  json.decode_saved<Memory>(saved) catch e { fail Problem { file, message: "it's damaged: {e}" } }
}

pub fn Memory.encode(self) -> List<u8> { "{json.encode(self)}\n".into_bytes() }

// Returns where a zone's replay starts: its settled moisture, or a check of its soil that's newer.
pub fn Memory.opening(self, zone: Zone) -> Level {
  claim result.mm <= zone.capacity_mm

  if zone.checked_on < @open_from and @settled_mm.get(zone.name) is some(mm) {
    // If the capacity has been lowered since, the excess has drained.
    return Level { date: @open_from, mm: min(mm, zone.capacity_mm) }
  }

  Level { date: zone.checked_on, mm: zone.checked_mm }
}
