# Notes

## Open questions
None.

## Rules that must always hold
1. Only watering that actually ran is credited to the soil, and only once. A scheduled run that's logged as printed counts for its own night, however the hours change.
2. Moisture stays between empty and the soil's capacity.
3. A late measurement of a recent day leaves the soil as if it had come on time, and a forecast never overrides a measurement.
4. Weather for days after today never changes Now, Tomorrow or the moisture that's remembered.
5. Tonight's whole minutes never take the week over its allowance, even if every run that's still unreported did run. So what's held covers whichever of a zone's scheduled runs are missing from the log, however long its logged ones ran. Watering that's over before a night's hours open never lowers it, and a lower flow never takes what's used or held for an earlier night below its cost at the flow that it was planned with.
6. No sprinkler is scheduled on a closed night, outside the permitted hours, or while another runs.
7. A slope never runs longer than it can absorb, and gets its soaking pause after each of the night's runs and each logged one.
8. No run in tonight's schedule is shorter than `min_run_minutes`, or than its slope's limit if that's lower. Lengthening a run never breaks another of these rules.
9. When water or time is short, it goes to the zones that need it most, with young plantings favored. An established zone is never given water that's reserved for them, whatever its need.
10. No zone is out of time while idle time, or the time of zones behind it, would give it more. The runs of the zones ahead of it count where they're printed.
11. A soil check below half of capacity never loses the drying that a zone has missed.

## Other rules
### The soil and the weather
- A day's rain and drying come first, and then its watering. All rain soaks in, and what's above capacity is lost.
- Of two weather rows for the same day and source, the later one counts.
- A changed capacity applies to every day that isn't settled. A zone starts again from its soil check if it was left out of a saved plan and put back, or if its new check is undone.
- Changes to settled days, including a soil check dated then, are ignored. Each plan says where those days end. A dry run prints just what the saved plan would, including that line, but settles nothing.

### Who gets water
- A young zone's higher mark is a head start, and not absolute priority. How far a zone is below its mark is measured as a share of its capacity. The first in line may get only part of what it asks for, and one with no room for a minute's water asks for nothing.
- A tie goes to the zone whose empty soil has missed the most drying since it was last half full, and then to the one listed first. A check at half or more clears that. A zone that the last saved plan didn't list starts with none.
- The drying missed by the morning of a check goes by the earlier checks in saved plans, and follows late readings until their days are settled. A check takes the place of any from the same day or a later one. Before it, a day that never had weather counts as having no rain or drying.
- A zone whose last watering is unreported may be scheduled again, since its soil got no credit.
- A zone that goes short says `out of allowance` if the week can't pay for more, or else `rest reserved` if the reserve stops it, or else `out of time`.

### Closed nights and planning ahead
- Weekdays in `closed_nights` and `week_starts` are in lower case. On a closed night, every zone that isn't off says `closed`. That setting and `plan_ahead` each work without the other.
- With `plan_ahead`, on an open night before a closed one, each zone is carried on unwatered through the days of the closed nights that directly follow, even into next week. The soil table gains `Lowest`, the lowest of those mornings, tomorrow's included, and a zone wants water if that's below today's mark. It still asks for what would refill it tonight, and the order of need still goes by tomorrow morning.
- With `plan_ahead`, an established zone leaves room for what tomorrow's rain exceeds its drying by, and a young one asks in full. It says `waits for rain` if that leaves it no whole minute, and it would otherwise have asked for one.
- With `plan_ahead`, each young zone reserves its drying, ignoring rain, from tomorrow through the week's last open night on which it's young and not off. Closed and off days before that night count. That's rounded up to whole minutes at its present flow, but not to `min_run_minutes`, so by itself it may be too small for a run.
- A young zone may use the reserve, even tonight, but that doesn't shrink what the established zones behind it have to leave. A line under the week's table says how much of what's left is reserved.
- A later day's forecast may lack either amount by itself. Missing drying is today's, even if a day in between has its own.

### The night's runs
- Slopes start early, and flat zones run in one go each, during the pauses. Only a slope's last run may be below its limit, and a pause may be longer than it needs. A plan doesn't wait for a run from before both the week and every zone's soil check.
- A zone that the timetable can't be rearranged to hold in full goes in the time that's idle, if that gives it more. Its runs start as early as they can, and so do those of every zone behind it. Runs aren't moved for a zone if that would open up time that one ahead of it went without.
- With `min_run_minutes` at 3, a slope's 8, 8 and 1 become 8, 8 and 3. The extra counts in the Tonight column, the schedule, the week's liters and what's held, but not in the order of need. A zone that asks for nothing gets nothing.
- If the last of those runs is left out, the slope says `16 of 19 min`, with a reason that goes by what the whole run would take. Zones behind it may use what it leaves.
- `min_run_minutes` is only for scheduling. A logged run counts for its own minutes, and earlier nights stay held as they were scheduled.

### Hours and clocks
- Hours that begin before noon and end the same day, such as 02:00 to 06:00, are on the morning after the plan's date.
- A night waits for the last one's saved hours to close even if that had no runs, and the schedule's heading shows when it opens. If that leaves no time, zones that want water are `out of time`. If the night before has no saved hours, a night opens by its own.
- If a change of the clocks skips or repeats either end of the hours, the night is the shorter one. It also ends at any change that takes the clock out of the hours. If the clocks change during it, or show either of its ends twice, times are printed with the zone's abbreviation.
- A run counts under the previous night if it starts before that night's hours close, and otherwise under its own date. The closing is the one that the night was last planned with, or if it had no plan, the next night's, or else the present one. Once it's counted, a run keeps its night.
- A logged start in a repeated hour means the first one, unless it has an offset. One in a skipped hour is read as if the clocks hadn't changed yet. An offset is refused unless it's `Z`, `+00:00` or the park's own at that moment.

### The allowance, and what's held
- The allowance is for the whole park. A night is paid for by the week of its evening. If `week_starts` is changed, all of the new week's runs and unreported nights count.
- Apart from the reserve, the allowance isn't rationed over the week. None carries over. If the crew has run more than it, "Left" is negative.
- A row that isn't early reports exactly one of its zone's runs that night, whatever its minutes. For each missing row, one whole run is held, taking the longest first, as they were scheduled. A row of 0 may start during another run of its zone.
- Whether a run is early goes by the hours that its night was last planned with. An early run is credited to the soil, and is charged at the same flow as the rest of its night.
- When a row from before its night's last plan leaves the log, one that was in the hours is taken as corrected, to its zone's next new row in the hours. So if it was deleted or made early, a run stays held until a row of 0 releases it. An early one is only taken for a new row that has its minutes. If it's moved into the hours and its minutes are changed too, it passes for an extra run, and releases one. So does a row that's moved in from another night, or whose zone is changed along with its start or minutes.
- A flow that's raised and then lowered again doesn't stay high for the nights before it. If Monday is planned at 10, Tuesday at 20 and Wednesday at 10, Monday is charged at 20 on Tuesday and at 10 again on Wednesday.
- A second plan on the same date always covers the whole night. It counts as the same plan if the zones are in the same order of need and each one's runs have the same lengths, even at a new flow.

### Older memory
- A night that was saved without its runs' lengths holds the minutes that the log lacks, until it has a row for each run. Early runs don't count, and a row from before that night's last plan counts only for the minutes that it has gained since.
- Nights that were saved without their flows or hours go by the present ones. If one without its hours was planned after an early run was logged, that run's minutes are held along with the schedule's. Unless it was the last night saved that way, it takes one more row, of 0 minutes, to release them.
- A night that an older version planned to open before the last had closed stays as it was printed, and a run that starts in the overlap counts for the night before.
- Older memory has no record of a soil check that wasn't settled, so one that's replaced before this version has saved a plan leaves no missed drying.

### What's refused
- A date before the last plan's is refused, and a future one needs `--dry-run`.
- These are refused too: a day without weather, a measurement or a soil check from the future, a run that hasn't ended by the real clock or that counts under a later night than the one being planned, two rows of one zone that have the same start, or that overlap and both have minutes, and a recent run of an unknown zone.
- Depths go up to 10,000 mm, flows to 1,000,000 liters a minute, drying to 1,000% and runs and pauses to a day.
