# soilwater

Run it each morning. It carries each zone's soil moisture forward from the rain, the drying and the sprinklers' actual times, replays recent days as late measurements arrive, and prints tonight's schedule within the week's allowance.

    stet build
    rm -rf tmp/park && cp -r example tmp/park
    tmp/main tmp/park --date 2026-07-08

    # Tuesday's forecast of 6 mm turned out to be 0.5.
    echo 2026-07-07,measured,0.5, >> tmp/park/weather.csv
    tmp/main tmp/park --date 2026-07-08

Those print [this plan](test/example.out), and then [the corrected one](test/corrected.out). The first has this schedule:

    Start  End    Zone           Minutes  Liters
    22:00  22:08  East bank            8     320  then soaks 33 min
    22:08  22:34  New maples          26     520
    22:34  22:41  Parking verge        7     560
    22:41  22:49  East bank            8     320  then soaks 30 min
    23:19  23:27  East bank            8     320

Without `--date` it plans for today, in the machine's time zone or in `TZ`. `--dry-run` saves nothing. It exits with 1 for a mistake in the park's files, 2 for a wrong option or a file that can't be read or saved, and 3 if output was lost.

## The park's folder
Copy [example/](example) to start. Depths are in millimeters, with up to two decimals. Every column has to be there.

**park.json** has `weekly_liters` and the permitted `hours`. It may also set `week_starts` (by default `"monday"`) and `replay_days` (14), which is how long a day can still be corrected.

**zones.csv** has a row for each zone.

| Column | Meaning |
|-|-|
| `name` | What runs.csv calls it |
| `capacity_mm` | The water that its soil can hold |
| `mm_per_hour`, `liters_per_minute` | What its sprinklers put on the soil, and what they draw |
| `drying_percent` | How fast it dries: 100 for open lawn, and less in the shade |
| `max_run_minutes`, `soak_minutes` | For a slope, its longest run and the pause after it. Otherwise blank |
| `young_until` | The last day that it's favored as a young planting, or blank |
| `off_until` | The last day that it mustn't be scheduled, or blank |
| `checked_on`, `checked_mm` | The water in its soil on that morning. Enter a new check to reset the estimate |

A zone that was scheduled earlier in the week has to stay listed, under the same name, until the week is over. To stop watering it sooner, set `off_until`.

**weather.csv** has `date,source,rain_mm,drying_mm`, where the source is `forecast` or `measured`, and either amount may be blank. Add rows as they come. Each day, including today, needs both amounts from some row.

**runs.csv** has `start,zone,minutes` for each time that a valve was open. Add a row for every scheduled run: until then its water is held back from the allowance. If you delete a recent row, or change its start or zone, pass `--forget-runs` once.

- **Log a run that didn't happen at its scheduled start,** with 0 minutes.
- An *early* run, such as a daytime valve test, starts before its night's hours open and has ended by the time they do. It's credited to the soil and counts as used, but releases nothing that's held. The hours are those that the night was last planned with.
- An extra run once the hours have opened, or one that's still going after they open, can't be told from a scheduled one, and is taken for one. That releases held water, and can let the week go over, so log it together with that zone's scheduled runs.

**soil.json** is the program's memory. Rows for days that the plan calls settled can be deleted from the logs. If you've kept them, deleting soil.json works everything out again from the soil checks, though it forgets which runs are unreported.

## What's proved, and what's tested
Proved for every plan that's made:
- Each zone's moisture is between empty and its capacity.
- The schedule's liters fit in what the week's allowance has left after the water used and held. Adding up those two from the log is only tested.
- Runs last whole minutes, never overlap, and lie inside the night's permitted minutes. Turning those into clock times, including when the clocks change, is only tested.
- No run on a slope is longer than its limit, and the night's runs on it are at least its pause apart.

Proved of single steps, which are only tested together:
- A day's watering credit is exactly that zone's logged minutes at its rate, rounded down to 0.01 mm.
- While the runs that reach into a night's hours fall short of a zone's schedule in both number and minutes, at least the rest is held, whatever early runs are logged. Remembering the schedule and its hours, and holding no more than that, are only tested.
- Taking in a forecast never replaces a measurement, and taking in a measurement always replaces what was there.
- Going on from a remembered moisture gives the same moisture as replaying from the start.
- A zone asks for no more than its soil has room for, and gets no more than it asks for.
- A young zone scores as thirstier than an established one that's no drier.

Only tested: reading the files and older memory, refusing repeated runs, serving zones in order of need, what's printed, and saving through crashes and simultaneous runs. Late readings and valve tests are compared with plain models, and a script plays a 250-day season of forty zones against the built program. The timetable isn't always the tightest one possible.
