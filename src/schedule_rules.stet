// The terms that the schedule's claims use, and what follows from them.
part of schedule

pub spec fn gives_no_extra(grants: [Request], requests: [Request]) -> Bool {
  every at, grant in grants {
    requests.get(at) is some(request)
      and grant.zone == request.zone
      and grant.ready_at == request.ready_at
      and grant.is_young == request.is_young
      and grant.shortest == request.shortest
      and grant.minutes <= request.minutes
  }
}

// A request is only cut short if its next step wouldn't fit in the water or the time that those
// ahead of it have left. Those behind it don't come into that, so none can have cost it anything.
// For time, it wouldn't fit after those ahead of it, or between their cycles where those are.
pub spec fn serves_in_turn(
  schedule: Schedule,
  requests: [Request],
  allowance: Int,
  reserve: Int,
  night_minutes: Int,
) -> Bool {
  every at, grant in schedule.grants {
    ahead = schedule.grants[..at]
    requests.get(at)?.minutes == grant.minutes
      or is_out_of_water(ahead, grant, allowance)
      or (not grant.is_young and is_out_of_water(ahead, grant, allowance - reserve))
      or (is_out_of_time(ahead, grant, night_minutes)
        and is_blocked(grant, at, schedule.cycles, night_minutes))
  }
}

pub spec fn gives_the_right_reasons(
  schedule: Schedule,
  requests: [Request],
  allowance: Int,
  reserve: Int,
) -> Bool {
  schedule.shortages.size == schedule.grants.size and every at, grant in schedule.grants {
    schedule.shortages[at]
      == if requests.get(at)?.minutes == grant.minutes {
        none
      } else {
        what_stops(grant, allowance - liters_asked(schedule.grants[..at]), reserve)
      }
  }
}

// It's the allowance if the `liters_left` at a grant's turn can't pay for its next step, then the
// reserve, and otherwise the time.
spec fn what_stops(grant: Request, liters_left: Int, reserve: Int) -> Shortage {
  cost = next_step(grant) * grant.zone.liters_per_minute
  if cost > liters_left { return :allowance }
  if not grant.is_young and cost > liters_left - reserve { :reserve } else { :time }
}

// If an established zone gets any water, the whole reserve is still there after its turn.
pub spec fn leaves_the_reserve(grants: [Request], allowance: Int, reserve: Int) -> Bool {
  every at, grant in grants {
    if not grant.is_young and grant.minutes > 0 {
      liters_asked(grants[..at]) + grant.minutes * grant.zone.liters_per_minute + reserve
        <= allowance
    }
  }
}

// Its minutes with one more, or with a whole run more if that minute would start one.
spec fn next_step(grant: Request) -> Int {
  min_run.lengthened(grant.zone, grant.minutes + 1, grant.shortest)
}

spec fn is_out_of_water(ahead: [Request], grant: Request, allowance: Int) -> Bool {
  liters_asked(ahead) + next_step(grant) * grant.zone.liters_per_minute > allowance
}

spec fn is_out_of_time(ahead: [Request], grant: Request, night_minutes: Int) -> Bool {
  time_asked(ahead) + time_for(grant, next_step(grant)) > night_minutes
}

// Those ahead of the grant at `at` leave no room for its next step.
spec fn is_blocked(grant: Request, at: Int, cycles: [Cycle], night_minutes: Int) -> Bool {
  not has_room(
    cycles_ahead(cycles, at),
    grant.zone,
    next_step(grant),
    grant.ready_at,
    night_minutes,
  )
}

// These cycles keep every rule of a timetable, and leave no room for a grant that's out of time.
spec fn is_sound_and_fair(
  cycles: [Cycle],
  grants: [Request],
  shortages: [Shortage?],
  night_minutes: Int,
) -> Bool {
  is_sound(cycles, grants, night_minutes) and every at, shortage in shortages {
    if shortage == :time {
      at < grants.size and is_blocked(grants[at], at, cycles, night_minutes)
    }
  }
}

// The offer is for this request, or for part of it, and would leave the schedule fair and compact.
spec fn Schedule.can_accept(self, offer: Offer, request: Request, night_minutes: Int) -> Bool {
  offer.grant == Request { ..request, minutes: offer.grant.minutes }
    and offer.grant.has_no_short_run()
    and offer.grant.minutes <= request.minutes
    and is_sound_and_fair(offer.cycles, @grants + [offer.grant], @shortages, night_minutes)
    and is_within(offer.cycles, time_asked(@grants + [offer.grant]))
}

// The cycles are sound and fair, and end no later than they would if nothing ran during a pause.
spec fn Schedule.is_fair_and_compact(self, night_minutes: Int) -> Bool {
  @shortages.size == @grants.size
    and is_sound_and_fair(@cycles, @grants, @shortages, night_minutes)
    and is_within(@cycles, time_asked(@grants))
}

proof fn those_ahead_are_sound_and_fair(
  cycles: [Cycle],
  grants: [Request],
  shortages: [Shortage?],
  at: Size,
  night_minutes: Int,
) {
  require is_sound_and_fair(cycles, grants, shortages, night_minutes) and at <= grants.size
  require shortages.size <= at
  claim is_sound_and_fair(cycles_ahead(cycles, at), grants[..at], shortages, night_minutes)

  timetable.those_ahead_are_sound(cycles, grants, at, night_minutes)
  further_ahead(cycles, at)
}

proof fn further_ahead(cycles: [Cycle], at: Int) {
  claim every i in 0..at {
    cycles_ahead(cycles_ahead(cycles, at), i) == cycles_ahead(cycles, i)
  }
}
