// What every plan keeps to, in terms of the inputs that it was made from. Only claims use these.
import time { Date }
import ./inputs { Inputs }
import ./morning { Plan }
import ./needs
import ./schedule

// The slopes, flows and capacities that the other claims go by are those in zones.csv, and no zone
// can get around its pause by having two grants.
pub spec fn uses_the_listed_zones(plan: Plan, given: Inputs) -> Bool {
  plan.standings.size == given.all_zones.size
    and (every at, each in plan.standings { each.outlook.zone == given.all_zones[at] })
    and plan.schedule.grants.all(grant => given.all_zones.has(grant.zone))
    and plan.schedule.grants.all_distinct(grant => grant.zone.name)
}

// Just the zones that want water are in line for it, with the thirstiest first.
pub spec fn lines_up_by_need(plan: Plan, today: Date) -> Bool {
  outlooks = plan.standings.map(each => each.outlook)
  needs.has_just_the_thirsty(plan.requests, outlooks, today)
    and needs.is_in_order_of_need(plan.requests, outlooks, today)
    and plan.schedule.grants.size == plan.requests.size
    and schedule.gives_no_extra(plan.schedule.grants, plan.requests)
}

// Each zone in line gets all that it wants, unless the week's water or the night's time runs out.
pub spec fn waters_all_it_can(plan: Plan) -> Bool {
  week = plan.allowance
  left = max(week.weekly - week.used - week.held, 0)
  schedule.serves_in_turn(plan.schedule.grants, plan.requests, left, plan.night.minutes)
}
