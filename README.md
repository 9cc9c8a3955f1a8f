# soilwater

Run it each morning. It carries each zone's soil moisture forward from the rain, the drying and the sprinklers' actual times, replays recent days as late measurements arrive, and prints tonight's schedule within the week's allowance.

    stet build
    rm -rf tmp/park && cp -r example tmp/park
    tmp/main tmp/park --date 2026-07-08

    # Tuesday's forecast of 6 mm turned out to be 0.5.
    echo 2026-07-07,measured,0.5, >> tmp/park/weather.csv
    tmp/main tmp/park --date 2026-07-08

Those print [this plan](test/example.out), and then [the corrected one](test/corrected.out). The first has this schedule:

    Start  End    Zone           Minutes  Liters
    22:00  22:08  East bank            8     320  then soaks 33 min
    22:08  22:34  New maples          26     520
    22:34  22:41  Parking verge        7     560
    22:41  22:49  East bank            8     320  then soaks 30 min
    23:19  23:27  East bank            8     320

Without `--date` it plans for today, in the machine's time zone or in `TZ`. `--dry-run` saves nothing. It exits with 1 for a mistake in the park's files, 2 for a wrong option or a file that can't be read or saved, and 3 if output was lost.

## The park's folder
Copy [example/](example) to start. Depths are in millimeters, with up to two decimals. Every column has to be there.

**park.json** has `weekly_liters` and the permitted `hours`. It may also set `week_starts` (by default `"monday"`) and `replay_days` (14), which is how long a day can still be corrected. `closed_nights` and `plan_ahead` are [described below](#closed-nights-and-planning-ahead), and so is [`min_run_minutes`](#the-shortest-run).

**zones.csv** has a row for each zone.

| Column | Meaning |
|-|-|
| `name` | What runs.csv calls it |
| `capacity_mm` | The water that its soil can hold |
| `mm_per_hour`, `liters_per_minute` | What its sprinklers put on the soil, and what they draw |
| `drying_percent` | How fast it dries: 100 for open lawn, and less in the shade |
| `max_run_minutes`, `soak_minutes` | For a slope, its longest run and the pause after it. Otherwise blank |
| `young_until` | The last day that it's favored as a young planting, or blank |
| `off_until` | The last day that it mustn't be scheduled, or blank |
| `checked_on`, `checked_mm` | The water in its soil on that morning. Enter a new check to reset the estimate |

A zone that was scheduled earlier in the week has to stay listed, under the same name, until the week is over. To stop watering it sooner, set `off_until`. When you do rename or remove it, do the same to its recent rows in runs.csv.

When you change a zone's nozzles, **enter a new soil check** with the new rate and flow, since the soil goes by the present rate on every day that isn't settled. The allowance charges each of the week's earlier nights, early runs included, at the higher of the zone's present flow and the one in that night's last saved plan. That has limits:

- The present flow alone applies to the date being planned, to a night that had no saved plan, and to a zone that wasn't listed in it.
- If a flow was typed too high, put it right and plan that date again. Once a later date is planned, that night stays charged at the high flow.
- Planning a date again replaces its flows even if its water has run, so enter smaller nozzles on the morning after the old ones' last run.

**weather.csv** has `date,source,rain_mm,drying_mm`, where the source is `forecast` or `measured`, and either amount may be blank. Add rows as they come. Each day, including today, needs both amounts from some row. Rows for later days are only used with `plan_ahead`.

**runs.csv** has `start,zone,minutes` for each time that a valve was open. Add a row for every scheduled run: until then its water is held back from the allowance. If you delete a recent row, or change its start or zone, pass `--forget-runs` once.

- **Log a run that didn't happen at its scheduled start,** with 0 minutes.
- **Every scheduled run needs its own row.** A row that isn't early reports exactly one of its zone's runs that night, whatever its minutes. If you log the night's total in one row, the others need rows of 0. For each missing row, one whole run is held, taking the longest first, as they were scheduled.
- A row that was already logged when its night was last planned reports nothing, even if you correct it afterwards. One more row, of 0 minutes, then releases the run. [NOTES.md](NOTES.md) says how a correction is told from a deletion.
- For a week from when a night's hours open by the real clock, a plan that would change that night is refused until its runs are logged. `--dry-run` still shows it.
- An *early* run, such as a daytime valve test, starts before its night's hours open and has ended by the time they do. It's credited to the soil and counts as used, but releases nothing that's held. The hours are those that the night was last planned with.
- An extra run once the hours have opened, or one that's still going after they open, can't be told from a scheduled one, and is taken for one. That releases held water, and can let the week go over, so log it together with that zone's scheduled runs.

**soil.json** is the program's memory. Rows for days that a saved plan calls settled can be deleted from the logs. A dry run settles nothing. If you've kept them, deleting soil.json works everything out again from the soil checks, though it forgets which runs are unreported.

## Closed nights and planning ahead
Both settings are optional, and either works without the other.

    "closed_nights": ["saturday", "sunday", "2026-07-13"],
    "plan_ahead": true

**`closed_nights`** lists weekdays, in lower case, and dates. On those nights nothing is scheduled, and every zone that isn't off says `closed`. Logged runs and held water count as ever. To close a night that's already planned, plan it again. That's refused like any other change if it may have run.

A night goes by its plan's date, even for hours after midnight. So **an open night may run into a closed date's morning**: with Saturday closed, Friday's plan still waters until the hours end on Saturday. To keep that morning dry, close Friday too.

**`plan_ahead`** is `true` or `false` (the default). It uses weather.csv's rows for the days after today. **If such a day has no forecast, its rain is taken as 0, and its drying as today's.** Either amount may be missing by itself. Those days never change Now, Tomorrow or the moisture that's remembered. It adds three rules:

1. **Last through closed nights.** If tonight is open and tomorrow's is closed, each zone is carried on, unwatered, through the days of the closed nights that directly follow: six at most, even into next week. The soil table gains `Lowest`, the lowest of those mornings, tomorrow's included. A zone wants water if that's below today's mark. It still asks for what would refill it tonight, and the order of need still goes by tomorrow morning. [Here's a Friday.](test/ahead/before-the-weekend.out)
2. **Leave room for rain.** If tomorrow's rain is more than an established zone's drying, it asks for that much less. If that leaves it no whole minute, it says `waits for rain`. Young zones ask in full.
3. **Reserve water for young plantings.** Each young zone reserves its drying, ignoring rain, from tomorrow through this week's last open night on which it's young and not off. That's rounded up to whole minutes at its present flow. An established zone only gets minutes that leave the whole reserve, and says `rest reserved` if that stops it. A young zone may use the reserve, even tonight. The line under the week's table says how much of what's left is reserved. [Here's a tight week.](test/ahead/tight-week.out)

## The shortest run
    "min_run_minutes": 3

**`min_run_minutes`** is a whole number from 1 (the default) to 60. A run that would be shorter is lengthened to that, and its zone's other runs keep their lengths. With 3, a slope's 8, 8 and 1 become 8, 8 and 3, and a flat zone that wants 1 or 2 minutes gets 3. [Here's such a plan.](test/min_run/lengthened.out) The extra may be more than the soil has room for, or take some of the room left for rain. It counts in the Tonight column, the schedule, the week's liters and what's held. A zone that asks for nothing still gets nothing, and the order of need and the reserve's size don't change.

- **A run is never lengthened past the allowance or the hours, or an established zone's into the reserve.** If it doesn't fit, it's left out. That slope then gets 8 and 8, and says `16 of 19 min` with the reason.
- **A slope's own limit comes first.** If its `max_run_minutes` is below the setting, each of its runs lasts exactly that limit, so it still gets water and doesn't shed it. Those are the only runs that can be shorter than the setting.

The setting is only for scheduling. A logged run counts for its own minutes, however short, and earlier nights stay held as they were scheduled.

## What's proved, and what's tested
The proofs cover every plan that's made, from the rows of the files and the memory as they were read. The claims are on `decide` in [src/morning.stet](src/morning.stet), and [src/promises.stet](src/promises.stet) spells most of them out. That good files get a plan at all is only tested.

**The soil**
- Each zone's moisture is between empty and its capacity.
- The moisture now, tomorrow and in the memory is exactly what each day's weather and logged minutes make of the soil check, or of what was settled. No schedule comes into it, and nor does the weather for any day after today.
- The log has each row of runs.csv that the replay or the week needs, once, and no run that isn't in that file. None repeats or overlaps another of its zone. Reading a start, and choosing a new row's night, are only tested.
- A day's weather is its last measurement, or else its last forecast, whichever kind comes first in the file.
- Going on from a settled moisture gives the same as replaying from the start with every late reading, if the zone and the settled days' readings haven't changed.

**The allowance**
- The schedule's liters fit in what `weekly_liters` has left after Used and Held.
- Used is all of the week's logged minutes, and Held is all that's unreported of its earlier nights, each at its zone's flow in zones.csv, or on an earlier night at the flow that it was planned with, if that's higher. So no new flow takes such a night below its planned cost per minute. No plan is made if a zone that was scheduled on one of those nights is gone.
- Every scheduled run and its length is booked in the memory, along with every listed zone's flow, and the next six days' plans keep those as they are.
- For a week from when a night's hours open, no saved plan for that same night drops a booking that's unreported. That's checked on every save.
- A booking is held in full while the log is as it was. Each new row in the hours releases at most one run, and whichever runs are still missing, what's held covers them, however long the logged ones ran. An early run that's first logged after the plan changes nothing that's held. Telling a new row from one whose start or zone was corrected is only tested.
- A night that an older version booked keeps the old rule: while the runs that reach into its hours fall short of it in both number and minutes, at least the rest is held.
- The memory's text reads back as it was, unless it still has a night that an older version booked.

Those are proved a morning at a time, and whole weeks are only tested. They go by the files, so the real water can still go over if the crew runs more than was scheduled, if an extra run is taken for a scheduled one, if an overrun releases other runs of a night that an older version booked, if a flow is lowered after water ran on a night that goes by the present flow alone, if `--forget-runs` drops a run that happened, if soil.json is deleted, or if the crew follows a schedule other than the night's last saved one.

**The night**
- A plan for a night that `closed_nights` lists has no runs, and leaves nothing booked for that night.
- Runs last whole minutes, and no two in a plan overlap.
- No run is shorter than `min_run_minutes`, unless it's on a slope and lasts exactly that slope's limit. With the setting at 1, no zone's minutes are lengthened or trimmed. That whole plans are then as they were before the setting is only tested.
- At every instant of a run, the local clock is inside that night's permitted hours, in any time zone and however its clocks change. If they don't change or repeat, all of the hours are available.
- The schedule's table has a row for each run, with its start, end, zone and minutes. The format of the times, and laying out the page, are only tested.
- Each zone that's watered is one from zones.csv, and gets one share. No run on a slope is longer than its limit, and each starts at least its pause after the night's earlier runs and after each logged run that the replay or the week needs.

**Who gets water**
- On an open night, just the zones that would be below their mark, aren't off and have room for a minute ask for water. Each asks for the whole minutes that would refill it, plus just what would bring its last run up to `min_run_minutes` or its slope's lower limit, and gets no more. That its other runs keep their lengths is only tested. With `plan_ahead`, the mark is compared with Lowest if there is one, and an established zone's room leaves out what tomorrow's rain exceeds its drying by.
- Lowest, that rain and the reserve are just what the three rules above make of the files, with missing forecasts filled in as described. Without `plan_ahead` there are none.
- An established zone only gets water if the whole reserve is still left after Used, Held, the zones ahead of it and its own minutes.
- The one that's furthest below its mark tomorrow morning goes first, so a young zone goes before an established one that's no drier. Taking turns in a tie is only tested.
- A zone only goes short if another minute wouldn't fit in the water or the time that those ahead of it leave, or if it's established and that minute would cut into the reserve. If that minute would start a run, it's the whole lengthened run that wouldn't fit. That counts a slope's pauses as time taken, including what's left of one after a logged run. Filling them with other zones is only tested, and the timetable isn't always the tightest one possible.

Also only tested: turning the files' text into rows, reading older memory and the clock, noticing a run that has left the log, the Corrected column, the rest of what's printed (including why a zone goes short or waits, and the reserve's line), and saving through crashes and simultaneous runs. Late readings, valve tests, stuck valves, changing hours or flows, renamed or removed zones, closed nights, planning ahead and lengthened runs are compared with plain models, and a script plays a 250-day season of forty zones against the built program, first plainly, then with closed nights and `plan_ahead`, and then with `min_run_minutes` too.
