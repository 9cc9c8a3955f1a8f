# Reviews

## 2027-01-08, at 1b2d861
I found three bugs, and changed no code. Below, `TZ` is UTC, zones.csv has its usual header, every day has a forecast of no rain and 4 mm of drying, and runs.csv starts empty.

### Bugs
**1. Thirsty zones get nothing, "out of time", while most of the night is idle.** With `{"weekly_liters": 100000, "hours": {"from": "22:00", "until": "06:00"}, "min_run_minutes": 3}`, plan `--date 2027-01-07` for:

    Bank,25,12,40,100,10,37,,,2027-01-07,7
    Front,25,30,60,100,,,,,2027-01-07,11.5
    Side,25,30,60,100,,,,,2027-01-07,12
    Back,25,30,60,100,,,,,2027-01-07,13
    Verge,25,30,60,100,,,,,2027-01-07,14

- *Right:* every zone gets all that it asks for. Bank's 11 runs leave ten pauses of 37 minutes, and each flat zone (35, 34, 32 and 30 minutes) fits whole in one. NOTES.md says that flat zones run during the pauses, and that a run is left out if the hours leave too little for it.
- *It did:* Side, Back and Verge say `0 of 34`, `0 of 32` and `0 of 30 min, out of time`. Nine pauses stay empty, 335 of the 480 minutes are idle, and 93,500 liters are left.
- *Without the setting* it's wrong too, and breaks rule 7: Side gets `2 of 34 min, out of time` while Back, which needs water less, gets all 32. Verge gets 5 of 30, and eight pauses stay empty. The last ticket wants plans without the setting to stay as they were, so mending this half is the owner's call.
- *How often:* in drawn four-week seasons, some flat zone got 0, "out of time", although one idle gap would have held all of its minutes, in 6 of 72 seasons with the setting at 3, 12 of 67 at 5, 29 of 75 at 10, and none of 86 at 1. One night with the setting at 3 did that to 19 of 40 zones. README.md's "isn't always the tightest" didn't warn of this.

**2. Last night can't be planned again once a run after midnight is logged, so a mistyped flow can't be put right.** This needs real dates: I ran it at 11:40 on 2027-01-08. Use `{"weekly_liters": 1500, "hours": {"from": "02:00", "until": "06:00"}}` and `Lawn,25,30,600,100,,,,,2027-01-07,14`, where 600 is a slip for 60. Plan `--date 2027-01-07`, which gives 2 minutes. Correct the flow and plan that date again, as README.md says to. That's refused until the run is logged, so add `2027-01-08 02:00,Lawn,2` and try again.

- *Right:* a plan. README.md refuses the change only "until its runs are logged", and this run ended over nine hours earlier.
- *It did:* exit 1, `runs.csv, line 2: this run can't have ended yet`, and the same for a row of 0 minutes. So the plan is refused with the row and without it. Going on to 2027-01-08 charges 1,200 liters for a run that took 120, for the rest of the week. With hours of 22:00 to 06:00, a row after midnight gets the same refusal, even with `--dry-run`. (A test expects this message for `--date 2026-07-07` and a row at 01:00 the next day.)

**3. The same plan in another order is refused (minor).** With 15,000 liters and 22:00 to 06:00, plan last night for `A,25,30,60,100,,,,,2027-01-07,14` and an identical zone B. Swap their rows, and plan that date again.

- *Right:* a plan. NOTES.md says that it's the same plan "if each zone's runs have the same lengths", and each still has one run of 30 minutes.
- *It did:* exit 1, `A may have run on 2027-01-07, so that night's plan can't change until it's logged`.

### For the owner to decide
README.md or NOTES.md allows each of these. I tried them, and each could hurt.

- **Runs shorter than `min_run_minutes`, with no warning.** With 10, a slope limited to 8 that wants 17 minutes gets 8, 8 and 8. The ticket says that no run is shorter. This is the open question in NOTES.md.
- **A young zone can't spend its reserve.** With `plan_ahead`, a setting of 10 and 1,000 liters, a lawn was stopped at 900 for the young maples' sake. The next night they got `0 of 11 min, out of allowance`, since the 100 liters that were left buy 5 minutes.
- **A short extra run releases a whole scheduled one.** A 30-minute run had all of the week's 1,800 liters. Logging only a 1-minute test at 05:30 released them, and 1,740 more were scheduled.
- **Planning a night again at a lower flow gives back water that may have run.** Changing 60 to 20 and planning last night again cut its 1,800 liters to 600.
- **A week's last unlogged runs are never mentioned.** On the new week's first morning they aren't listed, so nothing reminds the crew, and the zone is watered again as if it had had nothing.
- **Hours that open in the morning, after the command is run, water a zone twice.** With 11:45 to 15:00, yesterday's 30 minutes were still to come when today's plan gave the same zone 38 more.
- **Renaming a zone after settled runs were deleted loses its water, with no warning.** README.md allows both. A deep bed went from 73 mm and `can wait` to 18 mm and 168 minutes. README.md could ask for a new soil check with a new name.
- **Left can be negative when the crew did just what was planned.** With 680 liters and runs of 8, 8 and 1, logging the two 8s holds another 8, and Left is -280 until the last row comes.

### What else I tried, and found right
- All 32 given cases.
- 300 drawn seasons of 28 mornings against a model of my own, with up to 40 zones, four time zones and their clock changes, late weather and runs, closed nights, planning ahead, and settled rows deleted. Now, Tomorrow, Used and Tonight were exact, Held covered every missing run, and runs kept to the hours and their lengths.
- A byte-order mark, CRLF, stray quotes, decimal commas, repeated columns, rows and keys, a file pasted twice, unusual names, and odd numbers and times. Each was read rightly or refused with a message.
- An empty or cut soil.json, links (one that leads out of the folder is refused), a full disk for the output, and twenty commands at once.
- Size, with `replay_days` at 366: 40 zones take 0.2 s with a year of runs, and 3 s for a first replay of five years. 400 zones take 7 s.

## 2027-01-08, a second look, at 2cbaebd
I looked where the review above didn't, found four more bugs, and changed no code. Its three are still open. The setup is the same as there, and unless I say otherwise the hours are 22:00 to 06:00 and the allowance is ample. 2026-07-06 is a Monday.

### Bugs
**4. After a change from daytime to night hours, a run that's logged as printed counts for the wrong night, and the week can go over.** Use 2,400 liters, hours of 05:00 to 23:00, and `Lawn,25,30,60,100,,,,,2026-07-06,14`. Plan `--date 2026-07-06`, which gives 30 minutes at 05:00 on Tuesday. They run, but aren't logged yet. Change the hours to 22:00 to 06:00 and plan 2026-07-07, which gives 10 minutes at 22:00. Log `2026-07-07 22:00,Lawn,10`, and plan 2026-07-08.

- *Right:* Used 600, Held 1,800 for Monday's night, and nothing tonight, by rules 4 and 10. The crew ran just what was planned, and every row is true.
- *It did:* Used 600, Held 600 and Tonight 1,200, which really makes 3,600 of the 2,400. It lists the logged run as held and drops the unlogged one. Once both are logged, it still holds Tuesday's, and Left is -600.
- *The soil can lose the run too.* With the same change and a soil check of 14 on its morning, that night's 30 logged minutes got no credit. The next plan said Now 10 where it should be 25, and gave 38 more.
- NOTES.md's rule for a run's night does give this answer, but it conflicts with those two rules, and README.md's ways to go over don't warn of it. It takes new hours that open before the last night's close.

**5. In a drought, checking the soil stops empty zones from taking turns.** Use 3,000 liters, `A,25,30,60,100,,,,,2026-07-06,0` and an identical zone B. Plan six Mondays in a row, and log each run as printed. On each of those mornings, first enter a new check of 0 for both zones.

- *Right:* A, B, A, B, A, B, as it is without the checks. NOTES.md gives a tie to the zone that has missed the most drying "since it was last half full". B has never been half full, and the checks only confirm that it's empty.
- *It did:* A got all of the water in all six weeks, and B none. With 5 mm of drying a day, checking only B did the same, so the zone that the crew is worried about goes to the back of the line.

**6. README.md's way to log a night's total is refused.** Plan 2026-07-06 for `Bank,25,24,40,100,10,15,,,2026-07-06,13`, which gives four runs of 10 minutes, at 22:00, 22:25, 22:50 and 23:15. Log `2026-07-06 22:00,Bank,40`, and rows of 0 at the other three starts. Plan 2026-07-07.

- *Right:* Used 1,600 and Held 0. README.md says that with a total in one row "the others need rows of 0", and to log those at their scheduled starts. A row of 0 can't credit any water twice.
- *It did:* exit 1, `runs.csv, line 3: this repeats or overlaps the run on line 2`. There's no plan until the crew makes up another start, such as 22:41.
- A stuck valve meets the same refusal: a first run that lasted 90 minutes, with rows of 0 for the runs at 22:38 and 23:16.

**7. Renaming a zone as README.md says is refused, over a settled row (minor).** For `Lawn,25,30,60,100,,,,,2026-07-06,14`, plan 2026-07-06 and 2026-08-02, and log a run at 22:00 on each. Plan Monday 2026-08-03. Rename the zone to Front, in zones.csv and in its one recent row, and plan that date again with `--forget-runs`.

- *Right:* a plan. README.md asks only for the "recent rows" to be renamed, and NOTES.md refuses only "a recent run of an unknown zone".
- *It did:* exit 1, `runs.csv, line 2: there's no zone Lawn`, for the row of 2026-07-06. Deleting that row, as README.md allows, leads to the silent loss of water that the review above lists.
- Deleting soil.json to work everything out again is refused in the same way, if the log still has a settled row of a zone that was removed.

### For the owner to decide
- **A runs.csv that's cut inside its last number gives water back, with no warning.** A counted row of 30 minutes, cut to 3, passed for a correction. All of the week's 1,800 liters had run, and 1,620 more were scheduled. Only deleting a row, or changing its start or zone, needs `--forget-runs`.
- **An older copy of weather.csv puts a forecast back over a measurement.** A measured 20 mm went back to a forecast of 0, and a lawn that could wait got 38 minutes. The plan does print a `Replayed` line, but rule 3 says never.
- **Watering just after a soil check gets no credit while last night's hours are still open.** With 18:00 to 10:00, a check of 5 mm and 40 minutes by hand at 08:30 that morning left Now at 5, and 48 more were scheduled.
- **A night can't be called off partway by the rows that README.md asks for.** Closing it is refused until its runs are logged, and a row of 0 at a start that's still to come "can't have ended yet".
- **A new `checked_mm` is ignored, with no warning, if `checked_on` is left at a settled day.** Changing 14 to 2 left a lawn at 14 and `can wait`.
- **When the clocks go back, a run can stay held although it's logged.** In New York with 01:00 to 05:00, the plan for 2026-10-31 says `01:00 EST`. A start with an abbreviation is refused, and `2026-11-01 01:00` is taken for an early run, so its 1,800 liters are both used and held. Only NOTES.md says to write `-05:00`.

### What else I tried, and found right
- 1,000 drawn seasons of 24 mornings against a ledger of my own, in ten time zones, nine of which change their clocks during the season: at midnight, by half an hour or by two. Settings, flows and the zones' order changed along the way, mornings were skipped, and rows came late and out of order. The hours changed too, but never so that two nights overlapped. Now was exact, no week went over, runs kept to the hours, logged runs were released, and dry runs matched.
- Memory written by real builds of four earlier versions, which began about four in five of those seasons. It always opened. If settings or flows change within a week of such an upgrade, the week can go over and the soil can be off. NOTES.md allows for that, since those nights go by the present flows and hours.
- 400 kills at random moments, and a save that had no room. soil.json was always the old one or the new one.
- UTF-16, Latin-1, CR line ends, ragged rows, a row added after no final newline, a linked folder or soil.json, rules in `TZ`, and dates at the calendar's ends. Each was read rightly or refused with a message.
- A year of 350,000 runs on forty slopes, with `replay_days` at 366, takes under 4 s.
