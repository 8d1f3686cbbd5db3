#!/usr/bin/env python3
"""Runs the built program at a large county's size: clerks log at the same time over HTTP, and then
the officer asks for a report on years of requests. REQUESTS sets how many of those there are."""
import os
import time
from concurrent.futures import ThreadPoolExecutor

from harness import ADMIN, add_clerk, call, psql, running_server

REQUESTS = int(os.environ.get("REQUESTS", 500_000))
DEPARTMENTS, SERVICES_EACH, LIVE_CASES, REPEATS = 20, 25, 400, 100


def add_department(number):
    """Returns a clerk's token and a service's id. Names are as long as they may be."""
    department = call(ADMIN, "/departments", {"name": f"{number}".ljust(100, "ŵ")})["id"]
    for index in range(SERVICES_EACH):
        name = f"{index}".ljust(100, "ŷ")
        service = call(ADMIN, "/services", {"department_id": department, "name": name})["id"]
    return add_clerk(department), service


def log_case(desk, number):
    """Everyone gets English in a minute, and Welsh in three."""
    token, service = desk
    language = ["welsh", "english"][number % 2]
    request = call(token, "/requests", {
        "reference": f"live {number}", "service_id": service, "channel": "web",
        "language": language, "received_at": "2024-06-03T09:00:00+01:00"})
    for replied_in, minute in [("english", 1), ("welsh", 3)]:
        call(token, f"/requests/{request['id']}/replies",
             {"language": replied_in, "sent_at": f"2024-06-03T08:0{minute}:00Z"})


def load_history():
    """Welsh speakers mostly use the quick services, and wait an hour longer in department 7's."""
    services = DEPARTMENTS * SERVICES_EACH
    psql(f"""
        alter table request disable trigger user;
        alter table reply disable trigger user;
        insert into request (department_id, reference, service_id, channel, language, received_at, answered_at)
        select department_id, 'old ' || n, service.id, channel, language, at,
          at + interval '1 hour' * (service.id + (language = 'welsh' and department_id = 7)::int)
        from generate_series(0, {REQUESTS} - 1) as n
        join service on service.id = n % {services} + 1,
        lateral (select
          (array['phone', 'email', 'letter', 'web', 'in_person', 'social_media'])[n / {services} % 6 + 1] as channel,
          case when n / {services * 6} % 10 < (case when service.id <= {services // 2} then 4 else 1 end)
            then 'welsh' else 'english' end as language,
          timestamptz '2010-01-01Z' + n * interval '1 minute' as at) as made;
        insert into reply (request_id, language, sent_at)
          select id, language, answered_at from request where reference like 'old %';
        alter table request enable trigger user;
        alter table reply enable trigger user;
        analyze request, reply""")


def set_targets():
    """Each category gets just as long as its English replies take. That overrides its channel's
    target, which has changed every month."""
    channels = ["phone", "email", "letter", "web", "in_person", "social_media"]
    targets = [{"channel": channel, "from": f"{year}-{month:02}-01", "working_days": month}
               for channel in channels for year in range(2005, 2015) for month in range(1, 13)]
    targets += [{"channel": channel, "from": "2010-01-01", "service_id": service, "seconds": 3600 * service}
                for channel in channels for service in range(1, DEPARTMENTS * SERVICES_EACH + 1)]
    for target in targets:
        call(ADMIN, "/targets", target)


def settle_repeats(desk):
    """Many repeats are settled at once with one answer, which is the last of a great many replies."""
    token, service = desk

    def log(reference):
        return call(token, "/requests", {
            "reference": reference, "service_id": service, "channel": "letter",
            "language": "welsh", "received_at": "2024-07-01T09:00:00Z"})["id"]

    first = log("first")
    psql(f"""
        alter table reply disable trigger user;
        insert into reply (request_id, language, sent_at)
          select {first}, 'english', '2024-07-01T10:00:00Z' from generate_series(1, {REQUESTS // 5});
        alter table reply enable trigger user""")
    call(token, f"/requests/{first}/replies", {"language": "welsh", "sent_at": "2024-07-01T10:00:00Z"})
    repeats = [log(f"repeat {number}") for number in range(REPEATS)]
    with ThreadPoolExecutor(8) as pool:
        settled = timed("settling", lambda: list(pool.map(
            lambda repeat: call(token, f"/requests/{repeat}/answered_with", {"request_id": first}), repeats)))
    assert [each["wait_seconds"] for each in settled] == [3600] * REPEATS


def join_history():
    """Two fifths of the old requests become matters of four, each in four of a department's services."""
    psql("""
        insert into joined (request_id, matter_id)
        select id, min(id) over (partition by n / 5)
        from request, lateral (select substr(reference, 5)::int as n) as made
        where reference like 'old %' and n % 5 < 4 and n % 10 < 5""")


def timed(label, work):
    start = time.monotonic()
    result = work()
    print(f"{label}: {time.monotonic() - start:.2f} s")
    return result


def check():
    desks = [add_department(number) for number in range(DEPARTMENTS)]
    with ThreadPoolExecutor(8) as pool:
        timed("logging", lambda: list(pool.map(lambda n: log_case(desks[n % 5], n), range(LIVE_CASES))))

    live = call(ADMIN, "/report")
    assert live["requests"]["compared"] == LIVE_CASES, live["requests"]
    assert live["adjusted"] == {"welsh_seconds": 180, "english_seconds": 60, "gap_seconds": 120}

    timed("loading", load_history)
    timed("setting targets", set_targets)
    report = timed("report", lambda: call(ADMIN, "/report?to=2023-12-31"))
    assert report["requests"]["logged"] == report["requests"]["compared"] == REQUESTS, report["requests"]
    assert len(report["categories"]) == DEPARTMENTS * SERVICES_EACH * 6
    assert report["raw"]["gap_seconds"] < 0
    assert report["adjusted"]["gap_seconds"] == 3600 // DEPARTMENTS
    assert report["finding"]["verdict"] == "welsh_speakers_wait_longer"
    assert [(each["id"], each["contribution_seconds"]) for each in report["departments"][:2]] == [(7, 180), (1, 0)]

    lateness = report["lateness"]
    assert lateness["requests"]["logged"] == lateness["requests"]["compared"] == REQUESTS, lateness["requests"]
    assert lateness["adjusted"] == {"welsh_per_10000": 500, "english_per_10000": 0, "gap_per_10000": 500}
    assert lateness["finding"]["verdict"] == "welsh_late_more_often"
    assert [(each["id"], each["contribution_per_10000"]) for each in lateness["departments"][:2]] == [(7, 500), (1, 0)]

    # This has to look at most of the log, and finds nothing.
    assert not timed("list none late", lambda: call(ADMIN, "/requests?language=english&is_late=true"))["items"]

    for query, size in [("", 200), ("is_late=true", 200), ("is_waiting=true", 0), ("reference=old+150", 1)]:
        for token in [ADMIN, desks[6][0]]:
            assert len(timed(f"list {query}", lambda: call(token, f"/requests?{query}"))["items"]) == size

    # Joining changes nothing but the margins.
    join_history()
    joined = timed("report with matters", lambda: call(ADMIN, "/report?to=2023-12-31"))
    assert joined["finding"]["margin_seconds"] >= report["finding"]["margin_seconds"]
    assert joined["lateness"]["finding"]["margin_per_10000"] >= lateness["finding"]["margin_per_10000"]
    for field in ["requests", "raw", "adjusted", "departments", "categories"]:
        assert joined[field] == report[field] and joined["lateness"][field] == lateness[field], field

    settle_repeats(desks[0])


with running_server():
    check()
