#!/usr/bin/env python3
"""Plays a crew that runs $PROGRAM every morning, and judges only what it prints.

The crew follows each schedule, apart from valves that stick, and tests every valve in the afternoon
if the plan leaves water for that. Rain and sprinkler times arrive up to three days late. The season
has both changes of the clocks. It's played a second time planning ahead with the weekends closed,
and with forecasts for later days that turn out wrong, and a third time with min_run_minutes too.
Usage: season.py [ZONES [DAYS]]
"""
import json
import os
import random
import re
import shutil
import subprocess
import sys
import time
from collections import Counter, defaultdict
from datetime import date, datetime, timedelta

ZONE_COUNT = int(sys.argv[1]) if len(sys.argv) > 1 else 40
DAY_COUNT = int(sys.argv[2]) if len(sys.argv) > 2 else 250
FIRST_DAY = date(2024, 3, 4)  # A Monday.
WEEKLY_LITERS = 110_000
CYCLE = re.compile(r"^(\d\d:\d\d)( E.T)?  .*?  (Z\d+) +(\d+)", re.M)
STANDING = r"^(Z\d+) .*?([\d.]+)(?: +[\d.]+){%d}  (?:%s)$"
OPEN_VERDICTS = r"can wait|\d+ (?:of|min).*"
LEFT = re.compile(r"^Left +(\S+)$", re.M)
OFFSETS = {"": "", " EST": "-05:00", " EDT": "-04:00"}

os.environ["TZ"] = "EST5EDT,M3.2.0,M11.1.0"
time.tzset()
rng = random.Random(1)
zones = {
    f"Z{i}": dict(capacity=rng.randint(15, 40), flow=rng.randint(20, 80), is_slope=i % 4 == 0)
    for i in range(ZONE_COUNT)
}


def append(file, line):
    with open(f"season/{file}", "a") as out:
        print(line, file=out)


def make_park(plans_ahead, shortest):
    shutil.rmtree("season", ignore_errors=True)
    os.mkdir("season")
    settings = {"weekly_liters": WEEKLY_LITERS, "hours": {"from": "22:00", "until": "06:00"}}
    if plans_ahead:
        settings.update(plan_ahead=True, closed_nights=["saturday", "sunday"])
    if shortest > 1:
        settings.update(min_run_minutes=shortest)
    append("park.json", json.dumps(settings))
    append("weather.csv", "date,source,rain_mm,drying_mm")
    append("runs.csv", "start,zone,minutes")
    append("zones.csv", "name,capacity_mm,mm_per_hour,liters_per_minute,drying_percent,"
           "max_run_minutes,soak_minutes,young_until,off_until,checked_on,checked_mm")
    for i, (name, zone) in enumerate(zones.items()):
        slope = "8,30" if zone["is_slope"] else ","
        young = "2024-08-01" if i % 7 == 0 else ""
        append("zones.csv", f"{name},{zone['capacity']},30,{zone['flow']},100,{slope},{young},,{FIRST_DAY},10")


def checked_cycles(printed, today, shortest):
    """Yields each printed cycle, after checking its length, the hours and the pauses."""
    tomorrow = today + timedelta(1)
    free_at = datetime.fromisoformat(f"{today} 22:00").astimezone()
    closes = datetime.fromisoformat(f"{tomorrow} 06:00").astimezone()
    soaked_at = {}
    for clock, suffix, name, minutes in CYCLE.findall(printed):
        day = today if clock > "12:00" else tomorrow
        start = datetime.fromisoformat(f"{day} {clock}{OFFSETS[suffix]}").astimezone()
        end = start + timedelta(minutes=int(minutes))
        assert int(minutes) >= shortest, printed
        assert free_at <= start < end <= closes, printed
        if zones[name]["is_slope"]:
            assert int(minutes) <= 8 and start >= soaked_at.get(name, start), printed
        free_at, soaked_at[name] = end, end + timedelta(minutes=30)
        yield name, start, int(minutes)


def standing_pattern(today, plans_ahead):
    if not plans_ahead:
        return STANDING % (1, OPEN_VERDICTS)
    if today.weekday() >= 5:
        return STANDING % (1, "closed")
    return STANDING % (2 if today.weekday() == 4 else 1, OPEN_VERDICTS + "|waits for rain")


def check_moisture(printed, pattern, today, rain, drying, ran):
    standings = re.findall(pattern, printed, re.M)
    assert len(standings) == ZONE_COUNT, printed
    for name, shown in standings:
        mm = 10
        for day in range(today):
            mm = min(max(mm + rain[day] - drying[day], 0) + ran[name, day] / 2, zones[name]["capacity"])
        assert mm == float(shown), (name, mm, printed)


def play(plans_ahead, shortest=1):
    make_park(plans_ahead, shortest)
    rain, drying, ran, liters = {}, {}, Counter(), Counter()
    rain_due, runs_due = defaultdict(list), defaultdict(list)
    for day in range(DAY_COUNT):
        today = FIRST_DAY + timedelta(day)
        rain[day], drying[day] = rng.choice([0, 0, 0, 0, 9]), rng.randint(3, 8)
        append("weather.csv", f"{today},forecast,{rain[day]},{drying[day]}")
        if plans_ahead:
            append("weather.csv", f"{today + timedelta(3)},forecast,{rng.choice([0, 0, 0, 30])},{rng.randint(0, 9)}")
        rain_due[day + rng.randint(1, 4)].append(day)
        for past in rain_due[day]:
            rain[past] = rng.choice([0, 0, 0, 0, 0, 0, 2, 12])
            append("weather.csv", f"{FIRST_DAY + timedelta(past)},measured,{rain[past]},")
        for night, name, start, minutes in runs_due[day]:
            ran[name, night] += minutes
            append("runs.csv", f"{start},{name},{minutes}")

        printed = subprocess.check_output([os.environ["PROGRAM"], "season", "--date", str(today)], text=True)
        check_moisture(printed, standing_pattern(today, plans_ahead), day, rain, drying, ran)
        left = int(LEFT.search(printed)[1].replace(",", ""))
        if left >= sum(2 * zone["flow"] for zone in zones.values()):
            for name, zone in zones.items():
                liters[day // 7] += 2 * zone["flow"]
                runs_due[day + 1].append((day, name, f"{today} 14:00", 2))
        for name, start, planned in checked_cycles(printed, today, shortest):
            assert not (plans_ahead and today.weekday() >= 5), printed
            minutes = rng.choice([planned] * 18 + [planned // 2, 0])
            liters[day // 7] += minutes * zones[name]["flow"]
            runs_due[day + rng.randint(1, 4)].append((day, name, start, minutes))

    # The lower bound shows that the allowance was really put to the test.
    assert 0.95 * WEEKLY_LITERS < max(liters.values()) <= WEEKLY_LITERS, liters


play(plans_ahead=False)
play(plans_ahead=True)
play(plans_ahead=True, shortest=5)
