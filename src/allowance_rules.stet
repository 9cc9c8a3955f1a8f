// The terms that the allowance's claims use, and what follows from them.
part of allowance

pub spec fn flow_of(name: Text, zones: [Zone]) -> Int {
  zones.first_where(zone => zone.name == name)?.liters_per_minute else 0
}

// An earlier night is charged at the higher of the present flow and any that it was planned with.
spec fn flow_on(night: Date, name: Text, zones: [Zone], planned: PlannedFlows) -> Int {
  if planned.get(night) is some(flows)
      and flows.get(name) is some(flow)
      and flow > flow_of(name, zones) {
    flow
  } else {
    flow_of(name, zones)
  }
}

spec fn liters_of_run(run: Run, zones: [Zone], planned: PlannedFlows, today: Date) -> Int {
  if run.night < today {
    run.minutes * flow_on(run.night, run.zone, zones, planned)
  } else {
    run.minutes * flow_of(run.zone, zones)
  }
}

pub spec fn liters_run(
  log: [Run],
  zones: [Zone],
  planned: PlannedFlows,
  since: Date,
  today: Date,
) -> Int {
  log.sum(run => if run.night >= since { liters_of_run(run, zones, planned, today) } else { 0 })
}

spec fn liters_held(holds: [Hold], zones: [Zone], planned: PlannedFlows) -> Int {
  holds.sum(hold => hold.minutes * flow_on(hold.night, hold.zone, zones, planned))
}

pub spec fn liters_unreported(
  bookings: [Booking],
  reports: [Run],
  zones: [Zone],
  planned: PlannedFlows,
  hours: Hours,
  time_zone: TimeZone,
) -> Int {
  bookings.sum(booking => {
    opens = booking.opens else hours.night(booking.night, time_zone).opens
    unreported_minutes(booking, reports, opens)
      * flow_on(booking.night, booking.zone, zones, planned)
  })
}

// Whatever zones.csv says now, an earlier night's minutes cost at least what they were planned at.
pub proof fn no_flow_makes_a_planned_night_cheaper(
  night: Date,
  name: Text,
  zones: [Zone],
  planned: PlannedFlows,
) {
  require planned.has(night) and planned[night].has(name)
  claim flow_on(night, name, zones, planned) >= planned[night][name]
}
