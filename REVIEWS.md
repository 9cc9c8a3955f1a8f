# Reviews

## 2027-01-08, at 1b2d861
I found three bugs, and changed no code. Below, `TZ` is UTC, zones.csv has its usual header, every day has a forecast of no rain and 4 mm of drying, and runs.csv starts empty.

### Bugs
**1. Thirsty zones get nothing, "out of time", while most of the night is idle.** With `{"weekly_liters": 100000, "hours": {"from": "22:00", "until": "06:00"}, "min_run_minutes": 3}`, plan `--date 2027-01-07` for:

    Bank,25,12,40,100,10,37,,,2027-01-07,7
    Front,25,30,60,100,,,,,2027-01-07,11.5
    Side,25,30,60,100,,,,,2027-01-07,12
    Back,25,30,60,100,,,,,2027-01-07,13
    Verge,25,30,60,100,,,,,2027-01-07,14

- *Right:* every zone gets all that it asks for. Bank's 11 runs leave ten pauses of 37 minutes, and each flat zone (35, 34, 32 and 30 minutes) fits whole in one. NOTES.md says that flat zones run during the pauses, and that a run is left out if the hours leave too little for it.
- *It did:* Side, Back and Verge say `0 of 34`, `0 of 32` and `0 of 30 min, out of time`. Nine pauses stay empty, 335 of the 480 minutes are idle, and 93,500 liters are left.
- *Without the setting* it's wrong too, and breaks rule 7: Side gets `2 of 34 min, out of time` while Back, which needs water less, gets all 32. Verge gets 5 of 30, and eight pauses stay empty. The last ticket wants plans without the setting to stay as they were, so mending this half is the owner's call.
- *How often:* in drawn four-week seasons, some flat zone got 0, "out of time", although one idle gap would have held all of its minutes, in 6 of 72 seasons with the setting at 3, 12 of 67 at 5, 29 of 75 at 10, and none of 86 at 1. One night with the setting at 3 did that to 19 of 40 zones. README.md's "isn't always the tightest" didn't warn of this.

**2. Last night can't be planned again once a run after midnight is logged, so a mistyped flow can't be put right.** This needs real dates: I ran it at 11:40 on 2027-01-08. Use `{"weekly_liters": 1500, "hours": {"from": "02:00", "until": "06:00"}}` and `Lawn,25,30,600,100,,,,,2027-01-07,14`, where 600 is a slip for 60. Plan `--date 2027-01-07`, which gives 2 minutes. Correct the flow and plan that date again, as README.md says to. That's refused until the run is logged, so add `2027-01-08 02:00,Lawn,2` and try again.

- *Right:* a plan. README.md refuses the change only "until its runs are logged", and this run ended over nine hours earlier.
- *It did:* exit 1, `runs.csv, line 2: this run can't have ended yet`, and the same for a row of 0 minutes. So the plan is refused with the row and without it. Going on to 2027-01-08 charges 1,200 liters for a run that took 120, for the rest of the week. With hours of 22:00 to 06:00, a row after midnight gets the same refusal, even with `--dry-run`. (A test expects this message for `--date 2026-07-07` and a row at 01:00 the next day.)

**3. The same plan in another order is refused (minor).** With 15,000 liters and 22:00 to 06:00, plan last night for `A,25,30,60,100,,,,,2027-01-07,14` and an identical zone B. Swap their rows, and plan that date again.

- *Right:* a plan. NOTES.md says that it's the same plan "if each zone's runs have the same lengths", and each still has one run of 30 minutes.
- *It did:* exit 1, `A may have run on 2027-01-07, so that night's plan can't change until it's logged`.

### For the owner to decide
README.md or NOTES.md allows each of these. I tried them, and each could hurt.

- **Runs shorter than `min_run_minutes`, with no warning.** With 10, a slope limited to 8 that wants 17 minutes gets 8, 8 and 8. The ticket says that no run is shorter. This is the open question in NOTES.md.
- **A young zone can't spend its reserve.** With `plan_ahead`, a setting of 10 and 1,000 liters, a lawn was stopped at 900 for the young maples' sake. The next night they got `0 of 11 min, out of allowance`, since the 100 liters that were left buy 5 minutes.
- **A short extra run releases a whole scheduled one.** A 30-minute run had all of the week's 1,800 liters. Logging only a 1-minute test at 05:30 released them, and 1,740 more were scheduled.
- **Planning a night again at a lower flow gives back water that may have run.** Changing 60 to 20 and planning last night again cut its 1,800 liters to 600.
- **A week's last unlogged runs are never mentioned.** On the new week's first morning they aren't listed, so nothing reminds the crew, and the zone is watered again as if it had had nothing.
- **Hours that open in the morning, after the command is run, water a zone twice.** With 11:45 to 15:00, yesterday's 30 minutes were still to come when today's plan gave the same zone 38 more.
- **Renaming a zone after settled runs were deleted loses its water, with no warning.** README.md allows both. A deep bed went from 73 mm and `can wait` to 18 mm and 168 minutes. README.md could ask for a new soil check with a new name.
- **Left can be negative when the crew did just what was planned.** With 680 liters and runs of 8, 8 and 1, logging the two 8s holds another 8, and Left is -280 until the last row comes.

### What else I tried, and found right
- All 32 given cases.
- 300 drawn seasons of 28 mornings against a model of my own, with up to 40 zones, four time zones and their clock changes, late weather and runs, closed nights, planning ahead, and settled rows deleted. Now, Tomorrow, Used and Tonight were exact, Held covered every missing run, and runs kept to the hours and their lengths.
- A byte-order mark, CRLF, stray quotes, decimal commas, repeated columns, rows and keys, a file pasted twice, unusual names, and odd numbers and times. Each was read rightly or refused with a message.
- An empty or cut soil.json, links (one that leads out of the folder is refused), a full disk for the output, and twenty commands at once.
- Size, with `replay_days` at 366: 40 zones take 0.2 s with a year of runs, and 3 s for a first replay of five years. 400 zones take 7 s.
