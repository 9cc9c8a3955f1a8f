// Fits given amounts of watering into a night, one zone at a time, with pauses for the slopes.
import ./needs { Request }
import ./zones { Zone }

// One opening of a valve. `request` is a position in the list of requests, and `start` counts
// minutes from the beginning of the permitted hours.
pub data Cycle { request: Size, start: Size, minutes: Size }

pub fn Cycle.end(self) -> Int { @start + @minutes }

// How far along one request is.
data Progress { minutes_left: Size, ready_at: Int }

// Returns cycles that give every request all of its minutes, or none if it finds no room for them.
pub fn lay_out(requests: [Request], night_minutes: Size) -> List<Cycle>? {
  var progress = requests.map(request => Progress { minutes_left: request.minutes, ready_at: 0 })
  var cycles = List<Cycle>(), now = 0
  while next_to_run(requests, progress, now) is some(at) {
    zone = requests[at].zone
    left = progress[at].minutes_left
    start = max(now, progress[at].ready_at)
    minutes = min(left, zone.max_run_minutes else left)
    now = start + minutes
    if now > night_minutes { return none }

    cycles.push(Cycle { request: at, start, minutes })
    progress[at] = Progress {
      minutes_left: left - minutes,
      ready_at: now + (zone.soak_minutes else 0),
    }
  }

  cycles
}

// Of the zones that can start soonest, picks the one with the most soaking still ahead of it. So
// slopes start early, and the other zones run during their pauses.
fn next_to_run(requests: [Request], progress: [Progress], now: Int) -> Size? {
  var best: Size? = none, best_rank = (0, 0)
  for at, each in progress {
    if each.minutes_left == 0 { continue }
    rank = (max(now, each.ready_at), -soaking_ahead(requests[at].zone, each.minutes_left))
    if best is none or rank < best_rank {
      best = at
      best_rank = rank
    }
  }

  best
}

fn soaking_ahead(zone: Zone, minutes: Size) -> Int {
  longest = zone.max_run_minutes else return 0
  (minutes.ceil_div(longest) - 1) * (zone.soak_minutes else 0)
}
