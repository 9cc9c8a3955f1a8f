// Fits given amounts of watering into a night, one zone at a time, with pauses for the slopes.
import ./min_run { has_no_short_run, least_run }
import ./needs { Request }
import ./zones { Zone }

// One opening of a valve. `request` is a position in the list of requests, and `start` counts
// minutes from when the night opens, which may be later than the permitted hours do.
pub data Cycle { request: Size, start: Size, minutes: Size }

pub fn Cycle.end(self) -> Int { @start + @minutes }

pub spec fn is_within(cycles: [Cycle], night_minutes: Int) -> Bool {
  every cycle in cycles {
    cycle.minutes >= 1 and cycle.start + cycle.minutes <= night_minutes
  }
}

pub spec fn is_one_at_a_time(cycles: [Cycle]) -> Bool {
  every j in 0..cycles.size {
    every i in 0..j { cycles[i].start + cycles[i].minutes <= cycles[j].start }
  }
}

pub spec fn lets_slopes_soak(cycles: [Cycle], requests: [Request]) -> Bool {
  every j in 0..cycles.size {
    requests.get(cycles[j].request) is some(request)
      and cycles[j].start >= request.ready_at
      and (if request.zone.max_run_minutes is some(longest) { cycles[j].minutes <= longest })
      and every i in 0..j {
        if cycles[i].request == cycles[j].request and request.zone.soak_minutes is some(soak) {
          cycles[i].start + cycles[i].minutes + soak <= cycles[j].start
        }
      }
  }
}

// If a request's last run needn't be short, none of its runs is.
pub spec fn keeps_runs_long(cycles: [Cycle], requests: [Request]) -> Bool {
  every cycle in cycles {
    if requests.get(cycle.request) is some(request) and request.has_no_short_run() {
      cycle.minutes >= least_run(request.zone, request.shortest)
    }
  }
}

pub spec fn liters_of(cycles: [Cycle], requests: [Request]) -> Int {
  cycles.sum(cycle => cycle.minutes * (requests.get(cycle.request)?.zone.liters_per_minute else 0))
}

pub spec fn minutes_of(cycles: [Cycle], request: Int) -> Int {
  cycles.sum(cycle => if cycle.request == request { cycle.minutes } else { 0 })
}

pub spec fn liters_asked(requests: [Request]) -> Int {
  requests.sum(request => request.minutes * request.zone.liters_per_minute)
}

// How long these would take one after another, with nothing else running during a slope's pauses.
pub spec fn time_asked(requests: [Request]) -> Int {
  requests.sum(request => time_for(request, request.minutes))
}

// This includes what's left of a pause that began before the night.
pub spec fn time_for(request: Request, minutes: Int) -> Int {
  claim result >= 0

  if minutes <= 0 { 0 } else { request.ready_at + time_alone(request.zone, minutes) }
}

pub proof fn more_minutes_take_longer(request: Request, fewer: Int, more: Int) {
  require fewer <= more
  claim time_for(request, fewer) <= time_for(request, more)
}

spec fn time_alone(zone: Zone, minutes: Int) -> Int {
  claim result >= 0

  if minutes <= 0 { return 0 }
  longest = zone.max_run_minutes else return minutes
  minutes + (minutes - 1) / longest * (zone.soak_minutes else 0)
}

// Every rule of a night's timetable.
pub spec fn is_sound(cycles: [Cycle], requests: [Request], night_minutes: Int) -> Bool {
  is_within(cycles, night_minutes)
    and is_one_at_a_time(cycles)
    and lets_slopes_soak(cycles, requests)
    and keeps_runs_long(cycles, requests)
    and liters_of(cycles, requests) == liters_asked(requests)
    and every i in 0..requests.size { minutes_of(cycles, i) == requests[i].minutes }
}

// A zone could run for these minutes, starting no earlier than `from`, without moving any of the
// `busy` cycles. A flat zone runs in one go, and a slope for its limit each time until the last.
pub spec fn has_room(
  busy: [Cycle],
  zone: Zone,
  minutes: Int,
  from: Int,
  night_minutes: Int,
) -> Bool {
  decreases minutes

  if minutes <= 0 { return true }
  length = min(minutes, zone.max_run_minutes else minutes)
  any start in from..night_minutes {
    is_idle(busy, start, start + length, night_minutes)
      and has_room(
        busy,
        zone,
        minutes - length,
        start + length + (zone.soak_minutes else 0),
        night_minutes,
      )
  }
}

spec fn is_idle(busy: [Cycle], start: Int, end: Int, night_minutes: Int) -> Bool {
  end <= night_minutes and every cycle in busy { cycle.end() <= start or end <= cycle.start }
}

// How far along one request is.
data Progress { minutes_left: Size, ready_at: Int }

// Returns cycles that give every request all of its minutes, or none if it finds no room for them.
pub fn lay_out(requests: [Request], night_minutes: Size) -> List<Cycle>? {
  claim if result is some(found) { is_sound(found, requests, night_minutes) }
  claim if time_asked(requests) <= night_minutes { result is not none }
  claim if result is some(found) { is_within(found, time_asked(requests)) }

  var progress =
    requests.map(request => Progress { minutes_left: request.minutes, ready_at: request.ready_at })
  var cycles = List<Cycle>(), now = 0
  spec var liters_owed = requests.map(request => request.minutes * request.zone.liters_per_minute)
  spec var time_owed = requests.map(request => time_for(request, request.minutes))
  while next_to_run(requests, progress, now) is some(at) {
    invariant progress.size == requests.size and now <= night_minutes
    invariant is_within(cycles, now) and is_one_at_a_time(cycles)
    invariant lets_slopes_soak(cycles, requests)
    invariant every i in 0..requests.size { progress[i].ready_at >= requests[i].ready_at }
    invariant every cycle in cycles {
      cycle.request < requests.size
        and cycle.end() + (requests[cycle.request].zone.soak_minutes else 0)
          <= progress[cycle.request].ready_at
    }

    invariant every i in 0..requests.size {
      minutes_of(cycles, i) + progress[i].minutes_left == requests[i].minutes
    }

    invariant keeps_runs_long(cycles, requests)
    invariant every i, request in requests {
      if request.has_no_short_run() {
        has_no_short_run(request.zone, progress[i].minutes_left, request.shortest)
      }
    }

    invariant liters_owed.size == requests.size and every i in 0..requests.size {
      liters_owed[i] == progress[i].minutes_left * requests[i].zone.liters_per_minute
    }

    invariant liters_of(cycles, requests) + liters_owed.sum() == liters_asked(requests)
    invariant time_owed.size == requests.size and every i in 0..requests.size {
      time_owed[i] >= time_left(requests[i].zone, progress[i], now)
    }

    invariant time_owed.all(owed => owed >= 0)
    invariant now + time_owed.sum() <= time_asked(requests)

    zone = requests[at].zone
    left = progress[at].minutes_left
    start = max(now, progress[at].ready_at)
    minutes = min(left, zone.max_run_minutes else left)
    now = start + minutes

    // A cycle pays off at least the time that it takes, and what's owed is never negative. So the
    // night can't run out unless more time was asked for than it has.
    proof one_cycle_fewer(zone, left)
    spec time_owed[at] = if minutes < left {
      (zone.soak_minutes else 0) + time_alone(zone, left - minutes)
    } else {
      0
    }

    prove now + time_owed.sum() <= time_asked(requests)
    prove time_owed.sum() >= 0
    if now > night_minutes { return none }

    cycles.push(Cycle { request: at, start, minutes })
    spec liters_owed[at] = (left - minutes) * zone.liters_per_minute
    progress[at] = Progress {
      minutes_left: left - minutes,
      ready_at: now + (zone.soak_minutes else 0),
    }
  }

  cycles
}

spec fn time_left(zone: Zone, progress: Progress, now: Int) -> Int {
  if progress.minutes_left == 0 { return 0 }
  max(progress.ready_at - now, 0) + time_alone(zone, progress.minutes_left)
}

proof fn one_cycle_fewer(zone: Zone, minutes: Size) {
  claim time_alone(zone, minutes)
    == if zone.max_run_minutes is some(longest) and longest < minutes {
      longest + (zone.soak_minutes else 0) + time_alone(zone, minutes - longest)
    } else {
      minutes
    }
}

// Of the zones that can start soonest, picks the one with the most soaking still ahead of it. So
// slopes start early, and the other zones run during their pauses.
fn next_to_run(requests: [Request], progress: [Progress], now: Int) -> Size? {
  claim if result is some(at) { at < progress.size and progress[at].minutes_left > 0 }
  claim if result is none {
    every each in progress { each.minutes_left == 0 }
  }

  var best: Size? = none, best_rank = (0, 0)
  for at, each in progress {
    if each.minutes_left == 0 { continue }
    rank = (max(now, each.ready_at), -soaking_ahead(requests[at].zone, each.minutes_left))
    if best is none or rank < best_rank {
      best = at
      best_rank = rank
    }
  }

  best
}

fn soaking_ahead(zone: Zone, minutes: Size) -> Int {
  longest = zone.max_run_minutes else return 0
  (minutes.ceil_div(longest) - 1) * (zone.soak_minutes else 0)
}

// Returns the `busy` cycles of the requests `ahead` as they are, with one more request's in the
// time between them, each as early as it can be. It returns none only if nothing would fit them in.
pub fn fit_in(
  busy: [Cycle],
  ahead: [Request],
  request: Request,
  night_minutes: Size,
) -> List<Cycle>? {
  proved require is_sound(busy, ahead, night_minutes)
  spec all = ahead + [request]
  spec is_compact = is_within(busy, time_asked(ahead))
  claim if result is none {
    not has_room(busy, request.zone, request.minutes, request.ready_at, night_minutes)
  }

  claim if result is some(found) {
    is_sound(found, all, night_minutes) and cycles_ahead(found, ahead.size) == busy
  }

  claim if is_compact and time_asked(all) <= night_minutes { result is not none }
  claim if is_compact and result is some(found) { is_within(found, time_asked(all)) }

  zone = request.zone
  at = ahead.size
  var cycles = List<Cycle>(), passed = 0, left = request.minutes, start = request.ready_at
  prove time_asked(all) == time_asked(ahead) + time_for(request, request.minutes)
  prove time_asked(ahead) >= 0
  while left > 0 or passed < busy.size {
    invariant 0 <= passed <= busy.size
      and 0 <= left <= request.minutes
      and start >= request.ready_at
    invariant cycles_ahead(cycles, at) == busy[..passed]
    invariant is_within(cycles, night_minutes) and is_one_at_a_time(cycles)
    invariant lets_slopes_soak(cycles, all) and keeps_runs_long(cycles, all)
    invariant if request.has_no_short_run() { has_no_short_run(zone, left, request.shortest) }
    invariant every cycle in cycles {
      cycle.request <= at
        and cycle.end() <= start
        and (if cycle.request == at { cycle.end() + (zone.soak_minutes else 0) <= start })
    }

    invariant every cycle in cycles {
      every j in passed..busy.size {
        cycle.end() <= busy[j].start
          and if cycle.request == busy[j].request
              and all[cycle.request].zone.soak_minutes is some(soak) {
                cycle.end() + soak <= busy[j].start
              }
      }
    }

    invariant every i in 0..at { minutes_of(cycles, i) == minutes_of(busy[..passed], i) }
    invariant minutes_of(cycles, at) + left == request.minutes

    // No run could start earlier than it does, so whatever fitted at first still does.
    invariant if has_room(busy, zone, request.minutes, request.ready_at, night_minutes) {
      has_room(busy, zone, left, start, night_minutes)
    }

    invariant if is_compact {
      is_within(cycles, time_asked(all))
        and (left == 0 or max(start, time_asked(ahead)) + time_alone(zone, left) <= time_asked(all))
    }

    minutes = min(left, zone.max_run_minutes else left)
    proof one_cycle_fewer(zone, left)
    if busy.get(passed) is some(next) and (left == 0 or next.start < start + minutes) {
      cycles.push(next)
      passed += 1
      start = max(start, next.end())
    } else {
      if start + minutes > night_minutes { return none }
      cycles.push(Cycle { request: at, start, minutes })
      left -= minutes
      start += minutes + (zone.soak_minutes else 0)
    }
  }

  proof liters_follow_minutes(cycles, all)
  cycles
}

// Returns the cycles of the requests ahead of the one at `at`.
pub spec fn cycles_ahead(cycles: [Cycle], at: Int) -> [Cycle] {
  cycles.filter(cycle => cycle.request < at)
}

// A timetable keeps every rule without the requests that are last in line.
pub proof fn those_ahead_are_sound(
  cycles: [Cycle],
  requests: [Request],
  at: Size,
  night_minutes: Int,
) {
  require is_sound(cycles, requests, night_minutes) and at <= requests.size
  claim is_sound(cycles_ahead(cycles, at), requests[..at], night_minutes)

  prove every i in 0..at {
    minutes_of(cycles_ahead(cycles, at), i) == minutes_of(cycles, i)
  }

  liters_follow_minutes(cycles_ahead(cycles, at), requests[..at])
}

proof fn liters_follow_minutes(cycles: [Cycle], requests: [Request]) {
  require every i in 0..requests.size { minutes_of(cycles, i) == requests[i].minutes }
  claim liters_of(cycles, requests) == liters_asked(requests)
  decreases requests.size

  if requests.size > 0 {
    liters_follow_minutes(cycles, requests[..requests.size - 1])
    liters_of_the_last(cycles, requests)
  }
}

proof fn liters_of_the_last(cycles: [Cycle], requests: [Request]) {
  require requests.size > 0

  spec last = requests.size - 1
  claim liters_of(cycles, requests)
    == liters_of(cycles, requests[..last])
      + minutes_of(cycles, last) * requests[last].zone.liters_per_minute

  decreases cycles.size

  if cycles.size > 0 { liters_of_the_last(cycles[..cycles.size - 1], requests) }
}

// Where there's no room for some minutes, there's none for more.
pub proof fn fewer_minutes_have_room(
  busy: [Cycle],
  zone: Zone,
  fewer: Int,
  more: Int,
  from: Int,
  night_minutes: Int,
) {
  require fewer <= more
  claim if has_room(busy, zone, more, from, night_minutes) {
    has_room(busy, zone, fewer, from, night_minutes)
  }

  decreases fewer

  if zone.max_run_minutes is some(longest) and longest < fewer {
    prove every next: Int {
      if has_room(busy, zone, more - longest, next, night_minutes) {
        has_room(busy, zone, fewer - longest, next, night_minutes)
      }
    } by {
      fewer_minutes_have_room(busy, zone, fewer - longest, more - longest, next, night_minutes)
    }
  }
}

pub proof fn an_empty_request_is_sound(
  cycles: [Cycle],
  requests: [Request],
  empty: Request,
  night_minutes: Int,
) {
  require is_sound(cycles, requests, night_minutes) and empty.minutes == 0
  claim is_sound(cycles, requests + [empty], night_minutes)
}
