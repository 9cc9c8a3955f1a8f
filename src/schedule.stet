// Shares out the remaining allowance and the night's minutes, in order of need.
import ./needs { Request }
import ./park { Liters }
import ./timetable { Cycle, lay_out }

// `grants` has each request in its place, with the minutes that it gets.
pub data Schedule { grants: List<Request> = [], cycles: List<Cycle> = [] }

pub fn Schedule.liters(self) -> Int {
  @cycles.sum(cycle => cycle.minutes * @grants[cycle.request].zone.liters_per_minute)
}

// Each request takes what it can before the next is looked at. A later one may move its cycles,
// but can't take minutes from it.
pub fn plan(requests: [Request], allowance: Liters, night_minutes: Size) -> Schedule {
  var schedule = Schedule {}, liters_left = allowance
  for at, request in requests {
    flow = request.zone.liters_per_minute
    schedule.grant(
      Request { ..request, minutes: min(request.minutes, liters_left / flow) },
      night_minutes,
    )
    liters_left -= schedule.grants[at].minutes * flow
  }

  schedule
}

// Adds as much of a request as there's room for in the night, which it finds by bisection.
fn Schedule.grant(edit self, request: Request, night_minutes: Size) {
  at = @grants.size
  @grants.push(request)
  var fitting = 0, too_many = request.minutes + 1, trial = request.minutes
  while trial > fitting {
    @grants[at].minutes = trial
    if lay_out(@grants, night_minutes) is some(cycles) {
      @cycles = cycles
      fitting = trial
    } else {
      too_many = trial
    }

    trial = (fitting + too_many) / 2
  }

  @grants[at].minutes = fitting
}
