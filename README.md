# soilwater

Run it each morning. It carries each zone's soil moisture forward from the rain, the drying and the sprinklers' actual times, replays recent days as late measurements arrive, and prints tonight's schedule within the week's allowance.

    stet build
    rm -rf tmp/park && cp -r example tmp/park
    tmp/main tmp/park --date 2026-07-08

    # Tuesday's forecast of 6 mm turned out to be 0.5.
    echo 2026-07-07,measured,0.5, >> tmp/park/weather.csv
    tmp/main tmp/park --date 2026-07-08

Those print [this plan](test/example.out), and then [the corrected one](test/corrected.out). The first has this schedule:

    Start  End    Zone           Minutes  Liters
    22:00  22:08  East bank            8     320  then soaks 33 min
    22:08  22:34  New maples          26     520
    22:34  22:41  Parking verge        7     560
    22:41  22:49  East bank            8     320  then soaks 30 min
    23:19  23:27  East bank            8     320

Without `--date` it plans for today, in the machine's time zone or in `TZ`. `--dry-run` saves nothing. It exits with 1 for a mistake in the park's files, 2 for a wrong option or a file that can't be read or saved, and 3 if output was lost.

## The park's folder
Copy [example/](example) to start. Depths are in millimeters, with up to two decimals. Every column has to be there.

**park.json** has `weekly_liters` and the permitted `hours`. It may also set `week_starts` (by default `"monday"`) and `replay_days` (14), which is how long a day can still be corrected. `closed_nights` and `plan_ahead` are [described below](#closed-nights-and-planning-ahead), and so is [`min_run_minutes`](#the-shortest-run).

When you change the hours, **a night opens no earlier than the night before it closes** by its last saved plan, whether or not that had runs. If Monday was planned with 05:00 to 23:00, which is on Tuesday, then Tuesday's 22:00 to 06:00 opens at 23:00, and [the schedule's heading says so](test/plans/hours/opens-after-monday.out). If that leaves no time, zones that want water are `out of time`.

**zones.csv** has a row for each zone.

| Column | Meaning |
|-|-|
| `name` | What runs.csv calls it |
| `capacity_mm` | The water that its soil can hold |
| `mm_per_hour`, `liters_per_minute` | What its sprinklers put on the soil, and what they draw |
| `drying_percent` | How fast it dries: 100 for open lawn, and less in the shade |
| `max_run_minutes`, `soak_minutes` | For a slope, its longest run and the pause after it. Otherwise blank |
| `young_until` | The last day that it's favored as a young planting, or blank |
| `off_until` | The last day that it mustn't be scheduled, or blank |
| `checked_on`, `checked_mm` | The water in its soil on that morning. Enter a new check to reset the estimate. One below half of capacity doesn't cost the zone its turn in a drought |

A zone that was scheduled earlier in the week has to stay listed, under the same name, until the week is over. To stop watering it sooner, set `off_until`. When you do rename or remove it, do the same to its recent rows in runs.csv.

When you change a zone's nozzles, **enter a new soil check** with the new rate and flow, since the soil goes by the present rate on every day that isn't settled. The allowance charges each of the week's earlier nights, early runs included, at the higher of the zone's present flow and the one in that night's last saved plan. That has limits:

- The present flow alone applies to the date being planned, to a night that had no saved plan, and to a zone that wasn't listed in it.
- If a flow was typed too high, put it right and plan that date again. Once a later date is planned, that night stays charged at the high flow.
- Planning a date again replaces its flows even if its water has run, so enter smaller nozzles on the morning after the old ones' last run.

**weather.csv** has `date,source,rain_mm,drying_mm`, where the source is `forecast` or `measured`, and either amount may be blank. Add rows as they come. Each day, including today, needs both amounts from some row. Rows for later days are only used with `plan_ahead`.

**runs.csv** has `start,zone,minutes` for each time that a valve was open. Add a row for every scheduled run: until then its water is held back from the allowance. If you delete a recent row, or change its start or zone, pass `--forget-runs` once.

- **Log a run that didn't happen at its scheduled start,** with 0 minutes.
- **Every scheduled run needs its own row.** A row that isn't early reports exactly one of its zone's runs that night, whatever its minutes. If you log the night's total in one row, the others need rows of 0, which may start during it. For each missing row, one whole run is held, taking the longest first, as they were scheduled.
- A row that was already logged when its night was last planned reports nothing, even if you correct it afterwards. One more row, of 0 minutes, then releases the run. [NOTES.md](NOTES.md) says how a correction is told from a deletion.
- For a week from when a night's hours open by the real clock, a plan that would change that night is refused until its runs are logged. `--dry-run` still shows it. With `--date`, a run of that night or an earlier one is accepted once it has ended by the real clock, even after midnight. A later night's run is refused.
- An *early* run, such as a daytime valve test, starts before its night's hours open and has ended by the time they do. It's credited to the soil and counts as used, but releases nothing that's held. The hours are those that the night was last planned with.
- An extra run once the hours have opened, or one that's still going after they open, can't be told from a scheduled one, and is taken for one. That releases held water, and can let the week go over, so log it together with that zone's scheduled runs.

**soil.json** is the program's memory. Rows for days that a saved plan calls settled can be deleted from the logs. A dry run settles nothing. If you've kept them, deleting soil.json works everything out again from the soil checks, though it forgets which runs are unreported.

## Closed nights and planning ahead
Both settings are optional, and either works without the other.

    "closed_nights": ["saturday", "sunday", "2026-07-13"],
    "plan_ahead": true

**`closed_nights`** lists weekdays, in lower case, and dates. On those nights nothing is scheduled, and every zone that isn't off says `closed`. Logged runs and held water count as ever. To close a night that's already planned, plan it again. That's refused like any other change if it may have run.

A night goes by its plan's date, even for hours after midnight. So **an open night may run into a closed date's morning**: with Saturday closed, Friday's plan still waters until the hours end on Saturday. To keep that morning dry, close Friday too.

**`plan_ahead`** is `true` or `false` (the default). It uses weather.csv's rows for the days after today. **If such a day has no forecast, its rain is taken as 0, and its drying as today's.** Either amount may be missing by itself. Those days never change Now, Tomorrow or the moisture that's remembered. It adds three rules:

1. **Last through closed nights.** If tonight is open and tomorrow's is closed, each zone is carried on, unwatered, through the days of the closed nights that directly follow: six at most, even into next week. The soil table gains `Lowest`, the lowest of those mornings, tomorrow's included. A zone wants water if that's below today's mark. It still asks for what would refill it tonight, and the order of need still goes by tomorrow morning. [Here's a Friday.](test/plans/ahead/before-the-weekend.out)
2. **Leave room for rain.** If tomorrow's rain is more than an established zone's drying, it asks for that much less. If that leaves it no whole minute, it says `waits for rain`. Young zones ask in full.
3. **Reserve water for young plantings.** Each young zone reserves its drying, ignoring rain, from tomorrow through this week's last open night on which it's young and not off. That's rounded up to whole minutes at its present flow. An established zone only gets minutes that leave the whole reserve, and says `rest reserved` if that stops it. A young zone may use the reserve, even tonight. The line under the week's table says how much of what's left is reserved. [Here's a tight week.](test/plans/ahead/tight-week.out)

## The shortest run
    "min_run_minutes": 3

**`min_run_minutes`** is a whole number from 1 (the default) to 60. A run that would be shorter is lengthened to that, and its zone's other runs keep their lengths. With 3, a slope's 8, 8 and 1 become 8, 8 and 3, and a flat zone that wants 1 or 2 minutes gets 3. [Here's such a plan.](test/plans/min_run/lengthened.out) The extra may be more than the soil has room for, or take some of the room left for rain. It counts in the Tonight column, the schedule, the week's liters and what's held. A zone that asks for nothing still gets nothing, and the order of need and the reserve's size don't change.

- **A run is never lengthened past the allowance or the hours, or an established zone's into the reserve.** If it doesn't fit, it's left out. That slope then gets 8 and 8, and says `16 of 19 min` with the reason.
- **A slope's own limit comes first.** If its `max_run_minutes` is below the setting, each of its runs lasts exactly that limit, so it still gets water and doesn't shed it. Those are the only runs that can be shorter than the setting.

The setting is only for scheduling. A logged run counts for its own minutes, however short, and earlier nights stay held as they were scheduled.

## When the night is short
Slopes start early, and other zones run during their pauses. A zone that doesn't fit that way goes in the time that's still idle, as early as it can, in order of need. It only says `out of time` if it couldn't get more minutes with the runs of the zones ahead of it left where they're printed, and all other time free for it. A flat zone still runs in one go, and only a slope's last run may be below its limit. [Here are three slopes in two hours.](test/plans/turns/three-slopes.out)

## What's proved, and what's tested
The proofs cover each plan that's made, starting from the files' rows and the memory once they've been read. They take one morning at a time, so whole weeks are only tested. So is that good files get a plan at all. The claims are on `decide` in [src/morning.stet](src/morning.stet), and [src/promises.stet](src/promises.stet) spells most of them out.

**The soil**
- Each zone's moisture is between empty and its capacity.
- The moisture now, tomorrow and in the memory is exactly what each day's weather and logged minutes make of the soil check, or of what was settled. Scheduled water and the weather after today never change it.
- A plan counts every row of runs.csv that its replay or its week needs, once, and credits no other watering. It never counts a run that hasn't ended by the time that it's given, or one of a later night. No plan is made if two of those rows for one zone have the same start, or overlap and both have minutes. Reading a row's start, and choosing which night it belongs to, are only tested.
- A day's rain is its last measurement, wherever that is in weather.csv. Only if there's none is it the last forecast. The same goes for drying.
- A late reading leaves the same moisture as if it had come on time, provided that the zone and the settled days' readings haven't changed.

**The allowance**
- Tonight's liters fit in what `weekly_liters` has left after Used and Held.
- Used covers all of the week's logged minutes, and Held all that's unreported of its earlier nights. Both go by the flows in zones.csv, but an earlier night never costs less per minute than it was planned at.
- No plan is made if a zone that was scheduled earlier in the week is gone.
- Every scheduled run's length and every zone's flow go into the memory, and the next six days' plans keep them unchanged.
- For a week from when a night's hours open, planning it again can't drop a run that's unreported. That's checked on every save.
- A night's runs are held in full until the log changes. Each new row in the hours releases at most one run, and what's held covers whichever runs are still missing. Telling a new row from one whose start or zone was corrected is only tested.
- An early run that's first logged after the plan changes nothing that's held.
- The memory's text reads back as it was written.

A night that an older version of the program saved gets less. What's missing of its minutes is held only while the log lacks both rows and minutes, so one long run can release the others. While the memory has such a night, reading it back is only tested.

The proofs go by the files, so **the real water can still go over the allowance** if:
- the crew runs more than was scheduled, or follows a schedule other than the night's last saved one;
- an extra run is taken for a scheduled one;
- a flow is lowered after water ran on the date being planned, on a night with no saved plan, or for a zone that its night's plan didn't list;
- an older version planned a night to open before the last one had closed, and a run in the overlap is logged before that last night's are;
- `--forget-runs` drops a run that happened, or soil.json is deleted.

**The night**
- A night that `closed_nights` lists gets no runs, and its plan leaves nothing held for it.
- Runs last whole minutes, and no two in a plan overlap.
- No run is shorter than `min_run_minutes`, unless it's on a slope and lasts exactly that slope's limit.
- With `min_run_minutes` at 1, no run is lengthened or left out for being short. That whole plans are then the same as before the setting existed is only tested.
- Every run is wholly inside that night's permitted hours by the local clock, in any time zone and however its clocks change. None starts before the hours of the last night's saved plan have closed. Unless a change of the clocks touches the hours, a plan may use all the rest of them. That a run logged as printed then counts for its own night is only tested.
- The printed schedule has a row for each run, with its start, end, zone and minutes. How the times are written is only tested.
- No run on a slope is longer than its limit. The slope gets its pause after each of tonight's runs, and after each logged run that the plan counts. It doesn't wait for an earlier night's run that isn't logged yet.

**Who gets water**

A zone's *mark* is 50% of its capacity, or 75% while it's young.
- On an open night, a zone asks for water just when it would be below its mark tomorrow morning, isn't off and has room for a minute's water. If the plan shows Lowest, that's compared with the mark instead.
- It asks for the whole minutes that would refill it, less any room that it leaves for rain, plus just enough to lengthen a last run that's too short. It never gets more. That its other runs keep their lengths is only tested.
- Lowest, the room for rain and the reserve follow the three rules of `plan_ahead` exactly. Without that setting there are none.
- An established zone only gets water if the whole reserve is still left after Used, Held, the zones ahead of it in line and its own minutes.
- Water is shared out first to the zone that will be furthest below its mark tomorrow morning, as a share of its capacity. So a young zone is ahead of an established one that's no drier. That's the order of sharing, and not of the night's runs. Taking turns in a tie is only tested, and so is the missed drying that it goes by, across soil checks too.
- A zone only goes short if one more minute wouldn't fit in the water or the time that those ahead of it leave, or, if it's established, would cut into the reserve. If that minute would start a run, it's the whole lengthened run that wouldn't fit.
- For time, that means there's no way to place its runs, with that minute or any more, around the printed runs of the zones ahead of it. Idle time and the time of the zones behind it count as free. That runs start as early as they can, and that a night with room for all keeps its timetable, are only tested.

**Also only tested**
- Turning the files' text into rows, reading the clock, and noticing a run that has left the log.
- Loading and saving soil.json, including older versions of it, crashes and two commands at once.
- Everything else that's printed, including the Corrected column, the week's table and why a zone goes short or waits.

The tests compare late readings, valve tests, stuck valves, changing hours or flows, soil checks, renamed or removed zones, closed nights, planning ahead, lengthened runs and idle time with plain models. A script also plays a 250-day season of forty zones against the built program three times: plainly, then with closed nights and `plan_ahead`, and then with `min_run_minutes` too.
