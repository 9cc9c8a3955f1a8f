// What the week is charged when a zone's nozzles change.
import ../memory { Memory }
import ../morning { plan }
import ../samples { Settings, july }
import ./scenes {
  Lag, Nozzle, Plot, Watering, morning_of, one_lawn, park_with_flows, reloaded, small_park,
}

test "a night keeps its flows for as long as any week could include it" {
  tuesday = plan(one_lawn(), morning_of(7))
  monday = plan(one_lawn(), morning_of(13), tuesday.memory)
  var moved = one_lawn(settings: Settings { ..small_park, week_starts: :tuesday })
  moved.zones = moved.zones.replace("30,10", "15,5")
  expect plan(moved, morning_of(13), monday.memory).allowance.held == 280
  expect plan(moved, morning_of(14), monday.memory).memory.planned_flows.keys()
    == [july(13), july(14)]
}

// One day of a crew that keeps changing nozzles. It tests each valve at 14:00 and logs that by the
// next morning. It follows the schedule, and logs that late.
data Refit {
  flows: [Nozzle; 3],
  mistyped: [Nozzle; 3]?,  // A first plan is saved with these.
  report_lag: Lag,
  is_skipped: Bool,
}

test "however flows change, no planned night is charged less than it really drew" (
  refits: [Refit; 10],
  verge_from: Lag,
) {
  var watered = List<Watering>(), before: Memory? = none
  for day, refit in refits {
    plots = Plot.all.first_items(if day < verge_from { 2 } else { 3 })
    when = morning_of(6 + day)
    var ran = plots.map(plot => (plot, when.now + 6h, 1, 0))
    if not refit.is_skipped {
      logged = watered.filter(run => run.logged_on <= day)
      if refit.mistyped is some(wrong) {
        before = plan(park_with_flows(plots, wrong, logged), when, before).memory
      }

      // Day 0 is a Monday.
      var used = 0, held = 0, really_drawn = 0
      for run in watered.filter(each => each.day / 7 == day / 7) {
        known = if refits[run.day].is_skipped { 0 } else { run.liters }
        charged = max(known, run.minutes * refit.flows[Int(plot_named(run.zone))])
        if run.logged_on <= day { used += charged } else { held += charged }
        really_drawn += known
      }

      made = plan(park_with_flows(plots, refit.flows, logged), when, before)
      expect made.schedule.liters() <= max(4000 - really_drawn, 0)
      expect (made.allowance.used, made.allowance.held) == (used, held)
      before = reloaded(made)
      for cycle in made.schedule.cycles {
        plot = plot_named(made.schedule.grants[cycle.request].zone.name)
        ran.push((plot, made.night.opens + 1m * cycle.start, cycle.minutes, refit.report_lag))
      }
    }

    for (plot, start, minutes, lag) in ran {
      logged_on = day + 1 + lag
      liters = minutes * refit.flows[Int(plot)]
      watered.push(Watering { day, logged_on, start, zone: plot.name, minutes, liters })
    }
  }
}

fn plot_named(name: Str) -> Plot { Plot.from_name(name) else panic("there's no such plot") }
