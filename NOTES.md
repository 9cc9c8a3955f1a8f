# Notes

## Open questions
None.

## Rules that must always hold
1. Only watering that actually ran is credited to the soil, and only once. A scheduled run that's logged as printed counts for its own night, however the hours change.
2. Moisture stays between empty and the soil's capacity.
3. A late measurement of a recent day leaves the soil as if it had come on time, and a forecast never overrides a measurement.
4. Weather for days after today never changes Now, Tomorrow or the moisture that's remembered.
5. Tonight's whole minutes never take the week over its allowance, even if every run that's still unreported did run. So what's held covers whichever of a zone's scheduled runs are missing from the log, however long its logged ones ran. Watering that's over before a night's hours open never lowers it, and a lower flow never takes what's used or held for an earlier night below its cost at the flow that it was planned with.
6. No sprinkler is scheduled on a closed night, outside the permitted hours, or while another runs.
7. A slope never runs longer than it can absorb, and gets its soaking pause after each of the night's runs and each logged one.
8. No run in tonight's schedule is shorter than `min_run_minutes`, or than its slope's limit if that's lower. Lengthening a run never breaks another of these rules.
9. When water or time is short, it goes to the zones that need it most, with young plantings favored. An established zone is never given water that's reserved for them, whatever its need.
10. No zone is out of time while idle time, or the time of zones behind it, would give it more. The runs of the zones ahead of it count where they're printed.
11. A soil check below half of capacity never loses the drying that a zone has missed.

## Other rules
- The allowance is in liters, for the whole park. A night is paid for by the week of its evening. If `week_starts` is changed, all of the new week's runs and unreported nights count.
- A day's rain and drying come first, and then its watering. All rain soaks in, and what's above capacity is lost.
- A zone wants water if today's weather would leave it below 50% of capacity tomorrow morning, or 75% if it's young, which is a head start and not absolute priority. With `plan_ahead`, on an open night before a closed one, it goes by the lowest morning from tomorrow's through the days of the closed nights that directly follow, six at most. Without it, forecasts beyond today aren't used.
- It asks for the whole minutes that would refill it. With `plan_ahead`, an established zone leaves room for what tomorrow's rain exceeds its drying by. It only says `waits for rain` if it would otherwise have asked for a minute.
- The zone that will be furthest below its mark tomorrow morning goes first, and may get only part.
- If the allowance, the reserve or the hours leave too little for a run to last `min_run_minutes`, that run is left out, and its zone's other runs keep their lengths. The reason that's printed goes by what that whole run would take. Zones behind it may use what it leaves.
- A tie goes to the zone whose empty soil has missed the most drying since it was last half full, and then to the one listed first. A check at half or more clears that. A zone that the last saved plan didn't list starts with none.
- The drying missed by the morning of a check goes by the earlier checks in saved plans, and follows late readings until their days are settled. A check takes the place of any from the same day or a later one. Before it, a day that never had weather counts as having no rain or drying. Older memory has no record of a check that wasn't settled, so one that's replaced before this version has saved a plan leaves no missed drying.
- With `plan_ahead`, each young zone reserves its drying from tomorrow through the week's last open night on which it's young and not off, rounded up to whole minutes. Closed and off days before that night count. What a young zone gets tonight doesn't shrink the reserve that the established zones behind it have to leave.
- The reserve isn't rounded up to `min_run_minutes`, so by itself it may be too small for a young zone's run.
- Apart from that reserve, the allowance isn't rationed over the week. None carries over. If the crew has run more than it, "Left" is negative.
- For a day after today, missing rain is 0, and missing drying is today's, even if a day in between has its own.
- A night is closed by its plan's date. Weekdays in `closed_nights` are in lower case, as in `week_starts`. Closing a night releases what was scheduled for it only if that date is planned again.
- A zone whose last watering is unreported may be scheduled again, since its soil got no credit.
- Slopes start early, and flat zones run in one go each, during the pauses. A pause may be longer than the slope needs. A plan doesn't wait for an earlier run that isn't logged yet, or that's from before both the week and every zone's soil check.
- A zone that the timetable can't be rearranged to hold in full goes in the time that's idle, if that gives it more. Its runs start as early as they can, and so do those of every zone behind it. Runs aren't moved for a zone if that would open up time that one ahead of it went without.
- Hours that begin before noon and end the same day, such as 02:00 to 06:00, are on the morning after the plan's date.
- If the night before has no saved hours, a night opens by its own. One that an older version planned to open before the last had closed stays as it was printed, and a run that starts in the overlap counts for the night before.
- If a change of the clocks skips or repeats either end of the hours, the night is the shorter one. It also ends at any change that takes the clock out of the hours. If the clocks change during it, or show either of its ends twice, times are printed with the zone's abbreviation.
- A run counts under the previous night if it starts before that night's hours close, and otherwise under its own date. The closing is the one that the night was last planned with, or if it had no plan, the next night's, or else the present one. Once it's counted, a run keeps its night.
- A logged start in a repeated hour means the first one, unless it has an offset, as in `2026-11-01 01:10-05:00`. One in a skipped hour is read as if the clocks hadn't changed yet. An offset is refused unless it's `Z`, `+00:00` or the park's own at that moment.
- When a row from before its night's last plan leaves the log, one that was in the hours is taken as corrected, to its zone's next new row in the hours. So if it was deleted or made early, a run stays held until a row of 0 releases it. An early one is only taken for a new row that has its minutes. If it's moved into the hours and its minutes are changed too, it passes for an extra run, and releases one. So does a row that's moved in from another night, or whose zone is changed along with its start or minutes.
- A flow that's raised and then lowered again doesn't stay high for the nights before it. If Monday is planned at 10, Tuesday at 20 and Wednesday at 10, Monday is charged at 20 on Tuesday and at 10 again on Wednesday.
- A night that was saved without its runs' lengths holds the minutes that the log lacks, until it has a row for each run. Early runs don't count, and a row from before that night's last plan counts only for the minutes that it has gained since.
- Nights that were saved without their flows or hours go by the present ones. If one without its hours was planned after an early run was logged, that run's minutes are held along with the schedule's. Unless it was the last night saved that way, it takes one more row, of 0 minutes, to release them.
- A second plan on the same date replaces the first, unless that may have run, and always covers the whole night. It counts as the same plan if each zone's runs have the same lengths, even at a new flow. A date before the last plan's is refused, and a future one needs `--dry-run`.
- Of two weather rows for the same day and source, the later one counts.
- These are refused: a day without weather, a measurement or a soil check from the future, a run that hasn't ended by the real clock or that counts under a later night than the one being planned, two rows of one zone that have the same start, or that overlap and both have minutes, and a recent run of an unknown zone.
- A changed rate or capacity applies to every day that isn't settled. A renamed zone starts again from its soil check, and so does one that was left out of a saved plan and put back, or whose new check is undone.
- Changes to settled days, including a soil check dated then, are ignored. Each plan says where those days end. A dry run prints just what the saved plan would, including that line.
- Depths go up to 10,000 mm, flows to 1,000,000 liters a minute, drying to 1,000% and runs and pauses to a day. `replay_days` is 7 to 366.
