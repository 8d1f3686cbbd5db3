#!/usr/bin/env python3
"""Asks the built program for reports on 200 drawn periods of each kind, and counts what they find.
The gate doesn't run this. After `stet build`, run it on an empty database:

    DATA=$(mktemp -d) kit/bin/with-database slow/periods.py
"""
import http.client
import json
import os
import random
import secrets
import subprocess
import threading
import time
from collections import Counter
from concurrent.futures import ThreadPoolExecutor
from datetime import datetime, timedelta, timezone
from itertools import count

ADMIN, PORT, PERIODS = secrets.token_hex(16), int(os.environ.get("PORT", 18080)), 200
thread, references = threading.local(), count()


def call(token, path, body=None):
    if not hasattr(thread, "connection"):
        thread.connection = http.client.HTTPConnection("127.0.0.1", PORT, timeout=60)
    headers = {"authorization": f"Bearer {token}", "content-type": "application/json"}
    data = None if body is None else json.dumps(body).encode()
    thread.connection.request("GET" if body is None else "POST", path, data, headers)
    reply = thread.connection.getresponse()
    answer = json.load(reply)
    assert reply.status < 300, (path, reply.status, answer)
    return answer


def set_up():
    """Returns a clerk's token."""
    for _ in range(300):
        try:
            call(ADMIN, "/departments", {"name": "Tai"})
            break
        except ConnectionRefusedError:
            del thread.connection
            time.sleep(0.1)
    call(ADMIN, "/services", {"department_id": 1, "name": "Repairs"})
    for channel in ["email", "phone"]:
        call(ADMIN, "/targets", {"channel": channel, "from": "2000-01-01", "seconds": 172_800})
    call(ADMIN, "/accounts", {"name": "Nia", "role": "clerk", "department_id": 1})
    return call(ADMIN, "/accounts/2/token", {})["token"]


def draw_period(clerk, number, welsh_chance, repeat_channel):
    """A slow matter is asked again after 2.5 days, and half of them after 5 too."""
    rng = random.Random(number)
    start = datetime(2001, 1, 1, 9, tzinfo=timezone.utc) + timedelta(weeks=number)

    def log(language, channel, days):
        return call(clerk, "/requests", {
            "reference": f"{next(references)}", "service_id": 1, "channel": channel,
            "language": language, "received_at": (start + timedelta(days)).isoformat()})["id"]

    for language, matters, chance in [("welsh", 60, welsh_chance), ("english", 140, 0.15)]:
        for _ in range(matters):
            is_slow = rng.random() < chance
            hours = rng.uniform(8 * 24, 12 * 24) if is_slow else rng.uniform(1, 40)
            first = log(language, rng.choice(["email", repeat_channel]), 0)
            sent_at = (start + timedelta(seconds=int(hours * 3600))).isoformat()
            call(clerk, f"/requests/{first}/replies", {"language": language, "sent_at": sent_at})
            for days in rng.choice([[2.5], [2.5, 5]]) if is_slow else []:
                call(clerk, f"/requests/{log(language, repeat_channel, days)}/answered_with", {"request_id": first})

    report = call(ADMIN, f"/report?from={start.date()}&to={start.date() + timedelta(6)}")
    return report["finding"]["verdict"], report["lateness"]["finding"]["verdict"]


def count_verdicts(clerk, batch, welsh_chance, repeat_channel):
    """Returns the counts for waits, and then for lateness."""
    with ThreadPoolExecutor(6) as pool:
        numbers = range(batch * PERIODS, (batch + 1) * PERIODS)
        verdicts = list(pool.map(lambda number: draw_period(clerk, number, welsh_chance, repeat_channel), numbers))
    counts = [Counter(each) for each in zip(*verdicts)]
    print(welsh_chance, repeat_channel, *map(dict, counts), flush=True)
    return counts


def check():
    clerk = set_up()
    for batch, repeat_channel in enumerate(["email", "phone"]):
        for counts in count_verdicts(clerk, batch, 0.15, repeat_channel):
            assert PERIODS - counts["no_clear_gap"] <= 16

    waits, lateness = count_verdicts(clerk, 2, 0.45, "email")
    assert waits["welsh_speakers_wait_longer"] >= 180 and lateness["welsh_late_more_often"] >= 180


settings = {**os.environ, "ADMIN_TOKEN": ADMIN, "PORT": str(PORT)}
server = subprocess.Popen([os.environ.get("PROGRAM", "tmp/main")], env=settings,
                          stdout=subprocess.DEVNULL, stderr=subprocess.DEVNULL)
try:
    check()
finally:
    server.terminate()
    server.wait()
