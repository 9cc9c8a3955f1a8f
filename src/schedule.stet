// Shares out the remaining allowance and the night's minutes, in order of need.
import ./min_run
import ./needs { Request }
import ./park { Liters }
import ./timetable {
  Cycle, fit_in, is_sound, lay_out, liters_asked, liters_of, time_asked, time_for,
}

// `grants` has each request in its place, with the minutes that it gets.
pub data Schedule {
  grants: List<Request> = [],
  cycles: List<Cycle> = [],
  out_of_time: List<Size> = [],      // The places of the grants that the night was too short for.
  has_used_idle_time: Bool = false,  // Once it has, no cycle is moved for a later request.
}

pub fn Schedule.liters(self) -> Int {
  @cycles.sum(cycle => cycle.minutes * @grants[cycle.request].zone.liters_per_minute)
}

// Each request takes what it can before the next is looked at. A later one may move its cycles,
// but can't take minutes from it, or open up time that it went without. Only young zones can use
// the `reserve`, which is part of the allowance.
pub fn plan(
  requests: [Request],
  allowance: Liters,
  night_minutes: Size,
  reserve: Liters = 0,
) -> Schedule {
  proved require requests.all(request => request.has_no_short_run())
  claim is_sound(result.cycles, result.grants, night_minutes)
  claim result.grants.all(grant => grant.has_no_short_run())
  claim liters_of(result.cycles, result.grants) <= allowance
  claim result.grants.size == requests.size and gives_no_extra(result.grants, requests)
  claim serves_in_turn(result.grants, requests, allowance, reserve, night_minutes)
  claim wastes_no_time(result, requests, allowance, reserve, night_minutes)
  claim leaves_the_reserve(result.grants, allowance, reserve)

  var schedule = Schedule {}, liters_left = allowance
  for at, request in requests {
    invariant schedule.grants.size == at and gives_no_extra(schedule.grants, requests)
    invariant liters_left >= 0 and liters_left + liters_asked(schedule.grants) == allowance

    spec earlier = schedule.grants
    flow = request.zone.liters_per_minute
    usable = if request.is_young { liters_left } else { max(liters_left - reserve, 0) }
    affordable = min_run.trim(request.zone, min(request.minutes, usable / flow), request.shortest)
    schedule.grant(Request { ..request, minutes: affordable }, night_minutes)
    liters_left -= schedule.grants[at].minutes * flow

    // The grants ahead of this one stay as they were, so they're still served in turn.
    prove schedule.grants[..at] == earlier
  }

  schedule
}

pub spec fn gives_no_extra(grants: [Request], requests: [Request]) -> Bool {
  every at, grant in grants {
    requests.get(at) is some(request)
      and grant.zone == request.zone
      and grant.ready_at == request.ready_at
      and grant.is_young == request.is_young
      and grant.shortest == request.shortest
      and grant.minutes <= request.minutes
  }
}

// A request is only cut short if its next step wouldn't fit in what those ahead of it have left.
// Those behind it don't come into that, so none of them can have cost it anything.
pub spec fn serves_in_turn(
  grants: [Request],
  requests: [Request],
  allowance: Int,
  reserve: Int,
  night_minutes: Int,
) -> Bool {
  every at, grant in grants {
    requests.get(at)?.minutes == grant.minutes
      or is_out_of_water(grants[..at], grant, allowance)
      or (not grant.is_young and is_out_of_water(grants[..at], grant, allowance - reserve))
      or is_out_of_time(grants[..at], grant, night_minutes)
  }
}

// A request that has the water for its next step only goes without if there's no room for it, with
// the cycles of those ahead of it left where they are, and all other time free.
pub spec fn wastes_no_time(
  schedule: Schedule,
  requests: [Request],
  allowance: Int,
  reserve: Int,
  night_minutes: Int,
) -> Bool {
  every at, grant in schedule.grants {
    ahead = schedule.grants[..at]
    busy = schedule.cycles.filter(cycle => cycle.request < at)
    requests.get(at)?.minutes == grant.minutes
      or is_out_of_water(ahead, grant, allowance)
      or (not grant.is_young and is_out_of_water(ahead, grant, allowance - reserve))
      or not timetable.has_room(busy, grant.zone, next_step(grant), grant.ready_at, night_minutes)
  }
}

// If an established zone gets any water, the whole reserve is still there after its turn.
pub spec fn leaves_the_reserve(grants: [Request], allowance: Int, reserve: Int) -> Bool {
  every at, grant in grants {
    if not grant.is_young and grant.minutes > 0 {
      liters_asked(grants[..at]) + grant.minutes * grant.zone.liters_per_minute + reserve
        <= allowance
    }
  }
}

// Its minutes with one more, or with a whole run more if that minute would start one.
spec fn next_step(grant: Request) -> Int {
  min_run.lengthened(grant.zone, grant.minutes + 1, grant.shortest)
}

spec fn is_out_of_water(ahead: [Request], grant: Request, allowance: Int) -> Bool {
  liters_asked(ahead) + next_step(grant) * grant.zone.liters_per_minute > allowance
}

spec fn is_out_of_time(ahead: [Request], grant: Request, night_minutes: Int) -> Bool {
  time_asked(ahead) + time_for(grant, next_step(grant)) > night_minutes
}

// Adds as much of a request as the night has room for.
fn Schedule.grant(edit self, request: Request, night_minutes: Size) {
  at = @grants.size
  unmoved = @cycles
  @grants.push(Request { ..request, minutes: 0 })
  if not @has_used_idle_time { @lay_out_afresh(request, night_minutes) }

  // It may get more around the cycles as they were, or else around where they've been moved to.
  @use_idle_time(unmoved, request, night_minutes)
  @use_idle_time(@cycles.filter(cycle => cycle.request < at), request, night_minutes)
  if @grants[at].minutes < request.minutes { @out_of_time.push(at) }
}

// Gives the last grant as much of its request as a new layout of the whole night has room for,
// which it finds by bisection. Each trial is trimmed first, so what's given has no short run.
fn Schedule.lay_out_afresh(edit self, request: Request, night_minutes: Size) {
  at = @grants.size - 1
  var fitting = 0, too_many = request.minutes + 1, trial = request.minutes
  while trial > fitting {
    // The cycles stay those of the largest trial that has fitted.
    @grants[at].minutes = min_run.trim(request.zone, trial, request.shortest)
    if lay_out(@grants, night_minutes) is some(cycles)
        and @out_of_time.all(short => is_boxed_in(@grants[short], short, cycles, night_minutes)) {
      @cycles = cycles
      fitting = trial
    } else {
      too_many = trial
    }

    trial = (fitting + too_many) / 2
  }

  @grants[at].minutes = min_run.trim(request.zone, fitting, request.shortest)
}

// Says if the cycles of those ahead of the grant at `at` leave no room for its next step.
fn is_boxed_in(grant: Request, at: Size, cycles: [Cycle], night_minutes: Size) -> Bool {
  busy = cycles.filter(cycle => cycle.request < at)
  fit_in(busy, one_step_more(grant), at, night_minutes) is none
}

fn one_step_more(grant: Request) -> Request {
  Request { ..grant, minutes: min_run.lengthen(grant.zone, grant.minutes + 1, grant.shortest) }
}

// Raises the last grant toward its request, for as long as it fits around `busy`, which are cycles
// for all of the grants ahead of it.
fn Schedule.use_idle_time(edit self, busy: [Cycle], request: Request, night_minutes: Size) {
  at = @grants.size - 1
  while @grants[at].minutes < request.minutes {
    more = one_step_more(@grants[at])
    @cycles = fit_in(busy, more, at, night_minutes) else return
    @grants[at] = more
    @has_used_idle_time = true
  }
}
