// Files and memory that have been damaged.
import ../inputs { Files }
import ../memory
import ../morning { plan }
import ../sheet { Problem }
import ./scenes { morning_of, one_lawn }

// Changes one byte, or cuts the text off there.
fn damaged(text: Str, position: u16, byte: Ascii?) -> Text {
  at = Int(position) % text.size
  if byte is some(new) { "{text[..at]}{Char(new)}{text[at + 1..]}" } else { text[..at] }
}

test "a damaged file is refused or planned from, and never crashes" (position: u16, byte: Ascii?) {
  var files = one_lawn("2026-07-06 22:00,A,24\n2026-07-13 22:00,A,2")
  var saved = plan(files, morning_of(14)).memory.encode().utf8_lossy()
  match each(0..5) {
    0 => files.park = damaged(files.park, position, byte)
    1 => files.zones = damaged(files.zones, position, byte)
    2 => files.weather = damaged(files.weather, position, byte)
    3 => files.runs = damaged(files.runs, position, byte)
    else => saved = damaged(saved, position, byte)
  }

  made = plan(files, morning_of(15), memory.parse(saved)) catch Problem(_) { return }
  expect made.schedule.liters() <= made.allowance.weekly
}

const numeric = ascii_set("0123456789.")

test "an extreme in place of any number is refused or planned from, and never crashes" {
  extreme = each("0000", "9999", "4294967295", "92233720368547758.07", "9223372036854775807")
  good = one_lawn("2026-07-13 22:00,A,2\n2026-07-20 07:00,A,2")
  saved = plan(good, morning_of(20)).memory.encode().utf8_lossy()
  text = [good.park, good.zones, good.weather, good.runs, saved].join("|")
  for at in 1..text.size {
    if not numeric.has(text[at]) or numeric.has(text[at - 1]) { continue }
    changed = "{text[..at]}{extreme}{text[text.skip(at, numeric)..]}"
    parts = changed.split('|').list()
    files = Files { park: parts[0], zones: parts[1], weather: parts[2], runs: parts[3] }
    made = plan(files, morning_of(21), memory.parse(parts[4])) catch Problem(_) { continue }
    expect made.schedule.liters() <= made.allowance.weekly
  }
}
