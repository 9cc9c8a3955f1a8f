# soilwater

This command tells a grounds crew what to water tonight. It works out how much water is in each zone's soil from the rain, the drying and the sprinklers' actual times, and corrects itself when measurements replace forecasts. It then prints a schedule that serves the thirstiest zones first, favors young plantings, lets slopes soak and keeps to the week's allowance.

## Every morning
A park is a folder of files. To try the example park, build the program and print its first plan:

    stet build
    rm -rf tmp/park && cp -r example tmp/park
    tmp/main tmp/park --date 2026-07-08

[That plan](test/example.out) has this schedule:

    Start  End    Zone           Minutes  Liters
    22:00  22:08  East bank            8     320  then soaks 33 min
    22:08  22:34  New maples          26     520
    22:34  22:41  Parking verge        7     560
    22:41  22:49  East bank            8     320  then soaks 30 min
    23:19  23:27  East bank            8     320

From then on, each morning has three steps.

**1. Add the weather.** Add today's forecast to weather.csv, along with any measurements that have come in. A row gives the rain and then the drying, in millimeters. Here Tuesday's forecast of 6 mm turned out to be 0.5.

    echo 2026-07-07,measured,0.5, >> tmp/park/weather.csv
    echo 2026-07-08,measured,0,5 >> tmp/park/weather.csv
    echo 2026-07-09,forecast,0,5 >> tmp/park/weather.csv

**2. Log last night's runs.** Give every scheduled run its own row in runs.csv, with the minutes that it really ran. If one didn't happen, log 0 minutes at its scheduled start. Until a run is logged, the soil gets no credit for it and its water is *held* back from the allowance.

    echo 2026-07-08 22:00,East bank,8 >> tmp/park/runs.csv
    echo 2026-07-08 22:08,New maples,26 >> tmp/park/runs.csv
    echo 2026-07-08 22:34,Parking verge,0 >> tmp/park/runs.csv
    echo 2026-07-08 22:41,East bank,8 >> tmp/park/runs.csv
    echo 2026-07-08 23:19,East bank,8 >> tmp/park/runs.csv

**3. Print the plan.**

    tmp/main tmp/park --date 2026-07-09

[The new plan](test/next-morning.out) shows the corrected soil, tonight's schedule and the week's liters.

Leave out `--date` to plan for today, in the machine's time zone or in `TZ`. Add `--dry-run` to see a plan without saving it. The command exits with 1 for a mistake in the park's files, with 2 for a wrong option or a file that can't be read or saved, and with 3 if output was lost.

## Setting up a park
Start from a copy of [example/](example). Every column has to be there, and depths are in millimeters with up to two decimals.

**park.json** needs `weekly_liters` and the permitted `hours`. The other settings are optional, and [NOTES.md](NOTES.md) has their exact rules.

| Setting | Meaning |
|-|-|
| `week_starts` | The allowance's week starts on this day, which is `"monday"` by default. |
| `replay_days` | A day can be corrected for this long, from 7 to 366 days, and is then *settled*. The default is 14. |
| `closed_nights` | Nothing is scheduled on these nights, as in `["saturday", "2026-07-13"]`. |
| `plan_ahead` | If this is `true`, later days' forecasts are used to [last through closed nights](test/plans/ahead/before-the-weekend.out), to [leave room for tomorrow's rain](test/plans/ahead/before-a-storm.out) and to [reserve water for young plantings](test/plans/ahead/tight-week.out). |
| `min_run_minutes` | A shorter run is [lengthened](test/plans/min_run/lengthened.out) to this, or left out if that doesn't fit. It's a whole number from 1, the default, to 60. |

**zones.csv** has a row for each zone.

| Column | Meaning |
|-|-|
| `name` | This is what runs.csv calls the zone. |
| `capacity_mm` | Its soil can hold this much water. |
| `mm_per_hour`, `liters_per_minute` | Its sprinklers water the soil at this rate, and draw this flow. |
| `drying_percent` | This is 100 for open lawn, and less in the shade. |
| `max_run_minutes`, `soak_minutes` | A slope runs for at most this long, and then pauses. Leave both blank for a flat zone. |
| `young_until` | It's favored as a young planting through this day, if one is given. |
| `off_until` | It isn't scheduled through this day, if one is given. |
| `checked_on`, `checked_mm` | A *soil check* found this much water on that morning. Enter a new one to reset the estimate. |

**weather.csv** has `date,source,rain_mm,drying_mm`, where the source is `forecast` or `measured`. Either amount may be blank, but each day through today needs both from some row.

**runs.csv** has `start,zone,minutes` for each time that a valve was open, including valve tests.

**soil.json** is the program's memory. Once a saved plan calls a day settled, you can delete that day's rows from the logs. If you've kept them, deleting soil.json works everything out again from the soil checks, but forgets which runs are unreported.

## Less common jobs, and their limits
### Logging runs
- If you delete a recent row, or change its start or zone, pass `--forget-runs` once.
- If you log a zone's total for the night in one row, its other runs still need rows of 0.
- A row that was already logged when its night was last planned releases no held water, even if you correct it. One more row, of 0 minutes, does.
- An *early* run, which is over by the time its night's hours open, counts as used and releases nothing. Any later extra run is taken for a scheduled one and releases held water, so log it together with that zone's scheduled runs.
- When the clocks go back, a start in the second of the two repeated hours needs its offset, as in `2026-11-01 01:10-05:00`. Otherwise its run may stay held.

### Planning a night again
- A second plan for a date replaces the first. That's also how to close a night that's already planned.
- For a week from when a night's hours open by the real clock, a plan that would change it is refused until its runs are logged. `--dry-run` still shows that plan.
- Once a night may have run, planning it again can be refused just because the zones are in another order.

### Renaming or removing a zone
- A zone that was scheduled earlier in the week has to stay listed under its name until the week is over. To stop watering it sooner, set `off_until`.
- When you remove a zone, remove its recent rows from runs.csv too.
- A renamed zone starts again from its soil check. So give it a new check and rename its recent rows, or keep and rename all of its rows since the old check, settled ones too.

### Changing nozzles
- Enter a new soil check with the new rate and flow, since the soil goes by the present rate on every day that isn't settled.
- The week's earlier nights are charged at the higher of the present flow and the one in their last saved plan. The present flow alone applies to the date being planned, to a night with no saved plan, and to a zone that its night's plan didn't list.
- If a flow was typed too high, put it right and plan that date again. Once a later date is planned, that night stays charged at the high flow.
- Planning a date again replaces its flows even if its water has run, so enter smaller nozzles on the morning after the old ones' last run.

### Hours and settings
- A night opens no earlier than the night before it closes, by that night's last saved plan. So new hours may [open late](test/plans/hours/opens-after-monday.out) at first, or leave no time at all.
- A night goes by its plan's date, so Friday's may run into a closed Saturday's morning. To keep that morning dry, close Friday too.
- `plan_ahead` looks through six closed nights at most. For a later day with no forecast, it takes the rain as 0 and the drying as today's.
- A lengthened run may give more than the soil has room for, or take some of the room left for rain. A slope whose limit is below `min_run_minutes` runs for exactly its limit each time.

### When the real water can still go over
The program only knows what's in the files, so the park can go over its allowance if:
- the crew runs more than was scheduled, or follows a schedule other than the night's last saved one;
- an extra run is taken for a scheduled one;
- a flow is lowered after water ran, in one of the three cases that go by the present flow alone;
- `--forget-runs` drops a run that happened, or soil.json is deleted;
- an older version saved a night without its runs' lengths, since one long run can then release the others;
- an older version planned a night to open before the last had closed, and a run in the overlap is logged before that last night's are.

## What's proved, and what's only tested
The proofs cover every plan that's made, one morning at a time, from the files' rows and the memory once they've been read. The claims are on `decide` in [src/morning.stet](src/morning.stet), and [src/promises.stet](src/promises.stet) spells most of them out.

**These are proved of the soil.**
- Moisture stays between empty and the soil's capacity. It's exactly what the weather and the logged minutes make of the soil check, or of what was settled, so scheduled water and later days' weather never change it.
- Every row that the replay or the week needs is counted once. No plan counts a run that hasn't ended, a later night's run, or two of a zone's that start together or water at the same time.
- A day's rain and drying are its last measurements, or else its last forecasts. A late reading leaves the same moisture as one on time, if the zone and the settled days' readings haven't changed.

**These are proved of the allowance.**
- Tonight's liters fit in what's left after all of the week's logged minutes, and all that's unreported of its earlier nights. Those nights never cost less per minute than they were planned at, and no plan is made if one of their scheduled zones is gone.
- A night's runs are held in full until the log changes. Each new row in the hours releases at most one, what's held covers whichever are missing, and a new early run releases none. That doesn't cover a night that an older version saved without its runs' lengths.
- Each night's runs and flows are remembered unchanged for the next six days, and the memory's text reads back as it was written, unless it has an older version's night. That a second plan can't drop a run that may have happened in the last week is checked on every save.

**These are proved of the night.**
- Runs last whole minutes and never overlap, and the printed schedule has a row for each. A closed night has no runs, and nothing held for it.
- Every run is inside the permitted hours in any time zone, and after the last night's saved hours have closed. A plan may use all the rest of the hours, unless a change of the clocks touches them.
- No run is shorter than `min_run_minutes`, unless it lasts exactly its slope's limit. At 1, that setting lengthens nothing and leaves nothing out.
- A slope never runs past its limit, and gets its pause after each of tonight's runs and each logged one that the plan counts. It doesn't wait for an earlier run that isn't logged yet.

**These are proved of who gets water.** A zone's *mark* is 50% of its capacity, or 75% while it's young.
- On an open night, a zone that isn't off asks for the whole minutes that would refill it just when it would be below its mark tomorrow morning. That changes only as the rules of `plan_ahead` and `min_run_minutes` say, and it never gets more than it asks for.
- Water goes first to the zone that will be furthest below its mark, so a young zone is ahead of an established one that's no drier. That's the order of sharing, and not of the night's runs. An established zone never cuts into the reserve.
- A zone only goes short if one more minute, or the lengthened run that it would start, doesn't fit in the water that it may use or [around the printed runs of the zones ahead of it](test/plans/turns/three-slopes.out). The plan records the right reason.

**These are only tested.**
- Good files get a plan at all, and whole weeks keep to the rules.
- The files and the clock are read rightly. That includes each run's start, the night that it counts for, whether it has left the log, and whether its start or zone was corrected.
- soil.json is loaded and saved rightly, through crashes, two commands at once and older versions' memory.
- Zones that tie take turns by the drying that they've missed, across soil checks too.
- Runs start as early as they can, a night with room for all keeps its timetable, and lengthening a zone's last run leaves its others alone.
- The rest of the plan is printed rightly. That includes how times and liters are written, the Corrected column and the words for why a zone goes short or waits.

`stet prove` runs the proofs, and `stet test --scripts` runs the tests. Many of those compare the program with plain models, and one plays three 250-day seasons of forty zones against the built command. The tests of whole mornings are grouped by subject in [src/morning_tests/](src/morning_tests), and those of the command in [src/main_tests/](src/main_tests).
