#!/usr/bin/env python3
"""Asks the built program for reports on 200 drawn periods of each kind, and counts what they find.
The gate doesn't run this. After `stet build`, run it on an empty database:

    DATA=$(mktemp -d) kit/bin/with-database slow/periods.py
"""
import random
import sys
from collections import Counter
from concurrent.futures import ThreadPoolExecutor
from datetime import datetime, timedelta, timezone
from itertools import count
from pathlib import Path

sys.path.insert(0, str(Path(__file__).resolve().parent.parent / "test"))
from harness import ADMIN, add_clerk, call, running_server

PERIODS = 200
references = count()


def set_up():
    """Returns a clerk's token."""
    call(ADMIN, "/departments", {"name": "Tai"})
    call(ADMIN, "/services", {"department_id": 1, "name": "Repairs"})
    for channel in ["email", "phone"]:
        call(ADMIN, "/targets", {"channel": channel, "from": "2000-01-01", "seconds": 172_800})
    return add_clerk(1)


def draw_period(clerk, number, welsh_chance, repeat_channel):
    """A slow matter is asked again after 2.5 days, and half of them after 5 too."""
    rng = random.Random(number)
    start = datetime(2001, 1, 1, 9, tzinfo=timezone.utc) + timedelta(weeks=number)

    def log(language, channel, days):
        return call(clerk, "/requests", {
            "reference": f"{next(references)}", "service_id": 1, "channel": channel,
            "language": language, "received_at": (start + timedelta(days)).isoformat()})["id"]

    for language, matters, chance in [("welsh", 60, welsh_chance), ("english", 140, 0.15)]:
        for _ in range(matters):
            is_slow = rng.random() < chance
            hours = rng.uniform(8 * 24, 12 * 24) if is_slow else rng.uniform(1, 40)
            first = log(language, rng.choice(["email", repeat_channel]), 0)
            sent_at = (start + timedelta(seconds=int(hours * 3600))).isoformat()
            call(clerk, f"/requests/{first}/replies", {"language": language, "sent_at": sent_at})
            for days in rng.choice([[2.5], [2.5, 5]]) if is_slow else []:
                call(clerk, f"/requests/{log(language, repeat_channel, days)}/answered_with", {"request_id": first})

    report = call(ADMIN, f"/report?from={start.date()}&to={start.date() + timedelta(6)}")
    return report["finding"]["verdict"], report["lateness"]["finding"]["verdict"]


def count_verdicts(clerk, batch, welsh_chance, repeat_channel):
    """Returns the counts for waits, and then for lateness."""
    with ThreadPoolExecutor(6) as pool:
        numbers = range(batch * PERIODS, (batch + 1) * PERIODS)
        verdicts = list(pool.map(lambda number: draw_period(clerk, number, welsh_chance, repeat_channel), numbers))
    counts = [Counter(each) for each in zip(*verdicts)]
    print(welsh_chance, repeat_channel, *map(dict, counts), flush=True)
    return counts


def check():
    clerk = set_up()
    for batch, repeat_channel in enumerate(["email", "phone"]):
        for counts in count_verdicts(clerk, batch, 0.15, repeat_channel):
            assert PERIODS - counts["no_clear_gap"] <= 16

    waits, lateness = count_verdicts(clerk, 2, 0.45, "email")
    assert waits["welsh_speakers_wait_longer"] >= 180 and lateness["welsh_late_more_often"] >= 180


with running_server():
    check()
