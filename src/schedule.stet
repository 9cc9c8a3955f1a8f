// Shares out the remaining allowance and the night's minutes, in order of need.
part schedule_rules

import ./min_run
import ./needs { Request }
import ./park { Liters }
import ./timetable {
  Cycle, cycles_ahead, fit_in, has_room, is_sound, is_within, lay_out, liters_asked, liters_of,
  time_asked, time_for,
}

// How the next request's cycles are placed. Laying the whole night out `afresh` lets a slope start
// early, however far back in line it is. But that's one greedy pass, which can miss room that's
// there. Once a request has had to go `in_the_gaps`, the pass has failed on the grants so far, so
// no cycle is moved again, and every later request goes in the gaps too.
pub type Placing = afresh | in_the_gaps

// What kept a request from getting more.
pub type Shortage = allowance | reserve | time

// `grants` has each request in its place, with the minutes that it gets.
pub data Schedule {
  grants: List<Request> = [],
  cycles: List<Cycle> = [],
  shortages: List<Shortage?> = [],  // One for each grant, or none if it's all that was asked for.
  placing: Placing = :afresh,
}

pub fn Schedule.liters(self) -> Int {
  @cycles.sum(cycle => cycle.minutes * @grants[cycle.request].zone.liters_per_minute)
}

// Each request takes what it can before the next is looked at. A later one may move its cycles,
// but can't take minutes from it, or open up time that it went without. Only young zones can use
// the `reserve`, which is part of the allowance.
pub fn plan(
  requests: [Request],
  allowance: Liters,
  night_minutes: Size,
  reserve: Liters = 0,
) -> Schedule {
  proved require requests.all(request => request.has_no_short_run())
  claim is_sound(result.cycles, result.grants, night_minutes)
  claim result.grants.all(grant => grant.has_no_short_run())
  claim liters_of(result.cycles, result.grants) <= allowance
  claim result.grants.size == requests.size and gives_no_extra(result.grants, requests)
  claim serves_in_turn(result, requests, allowance, reserve, night_minutes)
  claim gives_the_right_reasons(result, requests, allowance, reserve)
  claim leaves_the_reserve(result.grants, allowance, reserve)

  var schedule = Schedule {}, liters_left = allowance
  for at, request in requests {
    invariant schedule.grants.size == at and gives_no_extra(schedule.grants, requests)
    invariant liters_left >= 0 and liters_left + liters_asked(schedule.grants) == allowance
    invariant gives_the_right_reasons(schedule, requests, allowance, reserve)

    spec earlier = schedule.grants
    usable = if request.is_young { liters_left } else { max(liters_left - reserve, 0) }
    affordable = Request { ..request, minutes: minutes_bought(request, usable) }
    schedule.grant(
      affordable,
      water_shortage(request, affordable.minutes, liters_left),
      night_minutes,
    )

    liters_left -= schedule.grants[at].minutes * request.zone.liters_per_minute

    // The grants ahead of this one stay as they were, so they're still served in turn.
    prove schedule.grants[..at] == earlier
  }

  schedule
}

// Returns as many of a request's minutes as these liters pay for, without a short last run.
fn minutes_bought(request: Request, liters: Liters) -> Size {
  claim result <= request.minutes and result * request.zone.liters_per_minute <= liters
  claim min_run.has_no_short_run(request.zone, result, request.shortest)

  // Any fewer minutes could be followed by another step, and these can't.
  claim every fewer in 0..result {
    min_run.lengthened(request.zone, fewer + 1, request.shortest) * request.zone.liters_per_minute
      <= liters
  }

  claim if request.has_no_short_run() and result < request.minutes {
    min_run.lengthened(request.zone, result + 1, request.shortest) * request.zone.liters_per_minute
      > liters
  }

  minutes = min(request.minutes, liters / request.zone.liters_per_minute)
  min_run.trim(request.zone, minutes, request.shortest)
}

// The reserve is only to blame if the request could have had more of the `liters_left` without it.
fn water_shortage(request: Request, affordable: Size, liters_left: Liters) -> Shortage? {
  if affordable == request.minutes { return none }
  if affordable < minutes_bought(request, liters_left) { :reserve } else { :allowance }
}

// What the next request in line could get, and what the night's cycles would then be.
data Offer { grant: Request, cycles: List<Cycle>, placing: Placing }

// Adds as much of a request as the night has room for. If that's all of it, what's recorded is
// the shortage that it was `cut_by` beforehand.
fn Schedule.grant(edit self, request: Request, cut_by: Shortage?, night_minutes: Size) {
  proved require @is_fair_and_compact(night_minutes) and request.has_no_short_run()
  proved require cut_by != :time
  claim @is_fair_and_compact(night_minutes)
  claim @grants.last() is some(added)
    and @grants == old @grants + [added]
    and added.zone == request.zone
    and added.ready_at == request.ready_at
    and added.is_young == request.is_young
    and added.shortest == request.shortest
    and added.has_no_short_run()
    and added.minutes <= request.minutes
    and (added.minutes == request.minutes or is_out_of_time(old @grants, added, night_minutes))
    and @shortages
      == old @shortages + [if added.minutes < request.minutes { :time } else { cut_by }]

  var offer = Offer { grant: Request { ..request, minutes: 0 }, cycles: @cycles, placing: @placing }
  proof timetable.an_empty_request_is_sound(@cycles, @grants, offer.grant, night_minutes)
  match @placing {
    :afresh => @place_freely(edit offer, request, night_minutes)
    :in_the_gaps => @fill_gaps(edit offer, @cycles, request, night_minutes)
  }

  @shortages.push(if offer.grant.minutes < request.minutes { :time } else { cut_by })
  @grants.push(offer.grant)
  @cycles = offer.cycles
  @placing = offer.placing
}

// Raises an offer by a new layout, and then by any gaps that would give it more than that does.
fn Schedule.place_freely(self, edit offer: Offer, request: Request, night_minutes: Size) {
  proved require @is_fair_and_compact(night_minutes) and request.has_no_short_run()
  proved require @can_accept(offer, request, night_minutes)
  claim @can_accept(offer, request, night_minutes)
  claim offer.grant.minutes == request.minutes
    or (is_out_of_time(@grants, offer.grant, night_minutes)
      and is_blocked(offer.grant, @grants.size, offer.cycles, night_minutes))

  @lay_out_afresh(edit offer, request, night_minutes)

  // It may do better if nothing is moved for it.
  @fill_gaps(edit offer, @cycles, request, night_minutes)

  // If the new layout is kept, it has gaps of its own, and a request that's short mustn't miss one.
  moved = offer.cycles.filter(cycle => cycle.request < @grants.size)
  proof those_ahead_are_sound_and_fair(
    offer.cycles,
    @grants + [offer.grant],
    @shortages,
    @grants.size,
    night_minutes,
  )
  @fill_gaps(edit offer, moved, request, night_minutes)
}

// Raises an offer to what a new layout of the whole night has room for, which it finds by
// bisection. Each trial is trimmed first, so what's offered has no short run.
fn Schedule.lay_out_afresh(self, edit offer: Offer, request: Request, night_minutes: Size) {
  proved require @can_accept(offer, request, night_minutes) and @is_fair_and_compact(night_minutes)
  claim @can_accept(offer, request, night_minutes)

  var grants = @grants + [request]
  var fitting = 0, too_many = request.minutes + 1, trial = request.minutes
  while trial > fitting {
    invariant 0 <= fitting <= trial < too_many <= request.minutes + 1
    invariant @can_accept(offer, request, night_minutes)

    grant = Request { ..request, minutes: min_run.trim(request.zone, trial, request.shortest) }
    grants[@grants.size] = grant
    prove grants == @grants + [grant]
    if lay_out(grants, night_minutes) is some(cycles)
        and leaves_no_room(cycles, grants, @shortages, night_minutes) {
      offer = Offer { grant, cycles, placing: :afresh }
      fitting = trial
    } else {
      too_many = trial
    }

    trial = (fitting + too_many) / 2
  }
}

// Says if these cycles still leave no room for any grant that's out of time.
fn leaves_no_room(
  cycles: [Cycle],
  grants: [Request],
  shortages: [Shortage?],
  night_minutes: Size,
) -> Bool {
  proved require is_sound(cycles, grants, night_minutes) and shortages.size <= grants.size
  claim if result { is_sound_and_fair(cycles, grants, shortages, night_minutes) }

  for at, shortage in shortages {
    if shortage != :time { continue }
    busy = cycles.filter(cycle => cycle.request < at)
    proof timetable.those_ahead_are_sound(cycles, grants, at, night_minutes)
    if fit_in(busy, grants[..at], one_step_more(grants[at]), night_minutes) is not none {
      return false
    }
  }

  true
}

// Raises an offer toward its request, for as long as it fits around `busy`, which has cycles for
// all of the grants so far.
fn Schedule.fill_gaps(
  self,
  edit offer: Offer,
  busy: [Cycle],
  request: Request,
  night_minutes: Size,
) {
  proved require @can_accept(offer, request, night_minutes) and request.has_no_short_run()
  proved require is_sound_and_fair(busy, @grants, @shortages, night_minutes)
  proved require is_within(busy, time_asked(@grants))
    or offer.grant.minutes == request.minutes
    or is_out_of_time(@grants, offer.grant, night_minutes)
  claim @can_accept(offer, request, night_minutes)
  claim offer == old offer or cycles_ahead(offer.cycles, @grants.size) == busy
  claim offer.grant.minutes == request.minutes
    or (is_out_of_time(@grants, offer.grant, night_minutes)
      and not has_room(busy, request.zone, next_step(offer.grant), request.ready_at, night_minutes))

  while offer.grant.minutes < request.minutes {
    invariant @can_accept(offer, request, night_minutes)
    invariant is_within(busy, time_asked(@grants))
      or offer.grant.minutes == request.minutes
      or is_out_of_time(@grants, offer.grant, night_minutes)

    grant = one_step_more(offer.grant)
    proof min_run.no_step_overshoots(
      request.zone,
      offer.grant.minutes + 1,
      request.minutes,
      request.shortest,
    )
    proof timetable.more_minutes_take_longer(grant, grant.minutes, next_step(grant))
    prove time_asked(@grants + [grant])
      == time_asked(@grants) + time_for(offer.grant, next_step(offer.grant))
    cycles = fit_in(busy, @grants, grant, night_minutes) else return
    proof further_ahead(cycles, @grants.size)
    offer = Offer { grant, cycles, placing: :in_the_gaps }
  }
}

fn one_step_more(grant: Request) -> Request {
  Request { ..grant, minutes: min_run.lengthen(grant.zone, grant.minutes + 1, grant.shortest) }
}
