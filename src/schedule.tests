import ./park { MinRun }
import ./samples { lawn, slope }
import ./zones { Zone }

fn granted(wanted: [(Zone, Size)], allowance: Liters, night_minutes: Size) -> List<Size> {
  requests = wanted.map(((zone, minutes)) => Request { zone, minutes })
  plan(requests, allowance, night_minutes).grants.map(grant => grant.minutes)
}

test "the allowance goes to the first in line, in whole minutes" {
  wanted: List<(Zone, Size)> = [(lawn("A"), 20), (lawn("B"), 20), (lawn("C"), 20)]
  expect granted(wanted, 600, 480) == [20, 20, 20]
  expect granted(wanted, 259, 480) == [20, 5, 0]
  expect granted(wanted, 0, 480) == [0, 0, 0]
}

test "a small zone can use what's too little for a large one" {
  large = Zone { ..lawn("A"), liters_per_minute: 100 }
  expect granted([(large, 20), (lawn("B"), 20)], 99, 480) == [0, 9]
}

test "a short night cuts a slope's watering, and not its pauses" {
  expect granted([(slope("S"), 30), (lawn("A"), 20)], 9000, 52) == [12, 20]
}

test "a slope that's last in line still starts early enough to finish" {
  expect granted([(lawn("A"), 20), (lawn("B"), 20), (slope("S"), 15)], 9000, 55) == [20, 20, 15]
}

// Each wants 20 minutes, which is 200 liters.
fn granted_with_reserve(are_young: [Bool], allowance: Liters, reserve: Liters) -> List<Size> {
  requests = are_young.map(is_young => Request { zone: lawn("A"), minutes: 20, is_young })
  plan(requests, allowance, 480, reserve).grants.map(grant => grant.minutes)
}

test "an established zone leaves the whole reserve, whatever young ones have had" {
  expect granted_with_reserve([false, true], 300, 100) == [20, 10]
  expect granted_with_reserve([false, true], 300, 101) == [19, 11]
  expect granted_with_reserve([true, false], 400, 150) == [20, 5]
  expect granted_with_reserve([true, false, true], 300, 150) == [20, 0, 10]
}

// No run may be shorter than 3 minutes.
fn granted_long_runs(wanted: [(Zone, Size)], allowance: Liters, night_minutes: Size) -> List<Size> {
  requests = wanted.map(((zone, minutes)) => Request { zone, minutes, shortest: 3 })
  plan(requests, allowance, night_minutes).grants.map(grant => grant.minutes)
}

test "a run that the water would cut too short is left out, and a smaller zone can use it" {
  drip = Zone { ..lawn("B"), liters_per_minute: 1 }
  wanted: List<(Zone, Size)> = [(slope("S"), 13), (lawn("A"), 20), (drip, 40)]
  expect granted_long_runs(wanted, 129, 480) == [10, 0, 29]
  expect granted_long_runs(wanted, 132, 480) == [13, 0, 0]
  expect granted_long_runs(wanted, 160, 480) == [13, 3, 0]
}

test "a run that the hours would cut too short is left out" {
  expect granted_long_runs([(slope("S"), 13)], 9000, 52) == [10]
  expect granted_long_runs([(slope("S"), 15)], 9000, 53) == [13]
  expect granted_long_runs([(lawn("A"), 20), (lawn("B"), 20)], 9000, 22) == [20, 0]
  expect granted_long_runs([(lawn("A"), 20), (lawn("B"), 20)], 9000, 23) == [20, 3]
}

type Few = Int where 1 <= it <= 40
data Wish { minutes: Few, flow: Few, slope: (Few, Few)? }

fn Wish.request(self, shortest: MinRun) -> Request {
  zone = Zone {
    ..lawn("A"),
    liters_per_minute: @flow,
    max_run_minutes: @slope.map(limits => limits.0),
    soak_minutes: @slope.map(limits => limits.1),
  }

  Request { zone, minutes: min_run.lengthen(zone, @minutes, shortest), shortest }
}

// Returns the runs that it would get if nothing were short.
fn Wish.runs(self, shortest: MinRun) -> List<Int> {
  (longest, _) = @slope else return [max(@minutes, shortest)]
  var runs = List<Int>()
  for done in 0..@minutes by longest { runs.push(min(max(@minutes - done, shortest), longest)) }
  runs
}

test "played minute by minute, a night keeps every rule" (
  wishes: List<Wish>,
  allowance: u16,
  night_minutes: u8,
  drawn: MinRun,
) {
  shortest: MinRun = each(1, drawn)
  schedule = plan(wishes.map(wish => wish.request(shortest)), allowance, night_minutes)
  var open_valve = List<Size?>.filled(night_minutes, none)
  for cycle in schedule.cycles {
    for minute in cycle.start..cycle.start + cycle.minutes {
      expect open_valve[minute] is none
      open_valve[minute] = cycle.request
    }
  }

  var liters = 0
  for at, wish in wishes {
    var total = 0, wet_for = 0, dry_for = 1000
    for valve in open_valve {
      if valve != at {
        dry_for += 1
        continue
      }

      if wish.slope is some((longest, soak)) {
        wet_for = if dry_for >= soak { 1 } else { wet_for + 1 }
        expect wet_for <= longest
      }

      total += 1
      dry_for = 0
    }

    wanted = wish.runs(shortest)
    got = schedule.cycles.filter(cycle => cycle.request == at).map(cycle => cycle.minutes)
    for i, minutes in got {
      expect minutes == wanted[i] or (i == got.size - 1 and shortest <= minutes < wanted[i])
    }

    expect total == schedule.grants[at].minutes and total <= wanted.sum()
    expect wish.request(shortest).minutes == wanted.sum()
    liters += total * wish.flow
  }

  expect liters == schedule.liters() and liters <= allowance
}

test "no zone loses water to one that needs it less" (
  wishes: List<Wish>,
  allowance: u16,
  night_minutes: u8,
  drawn: MinRun,
) {
  shortest: MinRun = each(1, drawn)
  requests = wishes.map(wish => wish.request(shortest))
  grants = plan(requests, allowance, night_minutes).grants
  half = requests.size / 2
  expect plan(requests[..half], allowance, night_minutes).grants == grants[..half]
}

test "a flat park leaves no usable water or time" (
  wishes: List<Wish>,
  allowance: u16,
  night_minutes: u8,
  drawn: MinRun,
) {
  shortest: MinRun = each(1, drawn)
  requests = wishes.map(wish => Wish { ..wish, slope: none }.request(shortest))
  grants = plan(requests, allowance, night_minutes).grants
  var liters = 0, clock = 0
  for at, wish in wishes {
    var minutes = 0, step = Int(shortest)
    while minutes < wish.minutes
        and clock + step <= night_minutes
        and liters + step * wish.flow <= allowance {
      minutes += step
      clock += step
      liters += step * wish.flow
      step = 1
    }

    expect grants[at].minutes == minutes
  }
}

// Tries every start and length of run in the minutes that aren't taken. Returns the most that a
// request could get from them, if it may have up to `limit`.
fn most_minutes(request: Request, limit: Int, is_taken: [Bool]) -> Int {
  longest = request.zone.max_run_minutes else 1440
  soak = request.zone.soak_minutes else 1440

  // For each minute, this has the most that whole runs and their pauses can have given by then.
  var given = List.filled(is_taken.size, 0), most = 0
  for start in min(request.ready_at, is_taken.size)..is_taken.size {
    for end in start + 1..=min(start + longest, is_taken.size) {
      total = given[start] + end - start
      if is_taken[end - 1] or total > limit { break }
      if end - start >= min(request.shortest, longest) { most = max(most, total) }
      if end - start < longest { continue }
      for later in min(end + soak, given.size)..given.size {
        given[later] = max(given[later], total)
      }
    }
  }

  most
}

type Brief = Int where 1 <= it <= 8

// `wait` is what's left of a pause that began before the night.
data Turn { wish: Wish, wait: Few? }

test "no zone could get more from idle time, or from the time of those behind it" (
  turns: [Turn; 8],
  allowance: u16,
  night_minutes: u8,
  drawn: Brief,
) {
  shortest: MinRun = each(1, drawn)
  requests = List.filled_by(turns.size, at => {
    Request { ..turns[at].wish.request(shortest), ready_at: turns[at].wait else 0 }
  })

  var liters: Liters = each(Int(allowance), 100_000)
  schedule = plan(requests, liters, night_minutes)
  var is_taken = List.filled(night_minutes, false)
  for at, request in requests {
    flow = request.zone.liters_per_minute
    got = schedule.grants[at].minutes
    expect got == most_minutes(request, min(request.minutes, liters / flow), is_taken)

    liters -= got * flow
    for cycle in schedule.cycles.filter(each => each.request == at) {
      for minute in cycle.start..cycle.end() { is_taken[minute] = true }
    }
  }
}

test "if the night can be laid out with each zone in full, that's its timetable" (
  wishes: [Wish; 5],
  night_minutes: u8,
) {
  var requests = List<Request>()
  for wish in wishes {
    requests.push(wish.request(1))
    cycles = lay_out(requests, night_minutes) else return
    expect plan(requests, 100_000, night_minutes).cycles == cycles
  }
}
