#!/usr/bin/env python3
"""Puts a few years of requests through the built server, over HTTP.

A plain model of the brief, in exact fractions, chooses each job. The server refuses any job but the
one that it thinks is next, so the two have to agree every time.
"""
import random
import time
from fractions import Fraction

from support.served import Person, add_department, running_server

SHARES = [1, 2, 3, 3, 7]
REQUESTS = 2000
REQUESTS_A_PERIOD = 700


class Department:
    def __init__(self, share, lead):
        self.share, self.lead = share, lead
        self.used = 0
        self.waiting = []  # Each is a request's number and its estimate, top first.


def take_from_model(departments):
    waiting = [it for it in departments if it.waiting]
    chosen = min(waiting, key=lambda it: (Fraction(it.used, it.share), it.waiting[0][0]))
    number, estimate = chosen.waiting.pop(0)
    chosen.used += estimate
    return chosen, number, estimate


def ask(manager, department):
    wording = {"title": "t" * 120, "details": "d" * 5000}  # Both are as long as they may be.
    number, estimate = department.lead.call("lists/add", wording=wording), random.randint(1, 6)
    manager.call("estimates/set", seen={"number": number, "wording": wording}, hours=estimate)
    place = random.randint(0, len(department.waiting))
    if place < len(department.waiting):
        department.lead.call("lists/move", number=number, above=department.waiting[place][0])
    department.waiting.insert(place, (number, estimate))


def take(manager, department, number, estimate):
    if random.random() < 0.2:  # Its lead rewrites it at the last moment.
        seen = manager.call("requests/one", number=number)["as_read"]
        wording = {"title": "\u200e" * 119 + "売", "details": "📈" * 5000}
        change = {"was": seen["wording"], "now": wording}
        department.lead.call("lists/rewrite", number=number, change=change)
        refusal = manager.call("jobs/take_next", status=400, number=number)
        assert "edited since it was estimated" in refusal["message"]
        manager.call("estimates/set", seen=seen | {"wording": wording}, hours=estimate)
    manager.call("jobs/take_next", number=number)


def start_period(manager, departments, in_progress):
    manager.call("planning/start_period", ending=manager.call("planning/get")["period"])
    for department in departments:
        department.used = sum(estimate for owner, _, estimate in in_progress if owner is department)
    for job in manager.call("requests/all"):
        if job["status"] == "finished":
            manager.call("timesheet/record", status=403, number=job["number"], hours=1000)


def finish(manager, department, number, estimate):
    hours = random.randint(1, 9)
    job = manager.call("requests/one", number=number)["summary"]
    seen = {field: job[field] for field in ["number", "analyst", "stage_since", "spent"]}
    manager.call("jobs/finish", seen=seen, last_hours=hours)
    department.used += hours - estimate


def work(log):
    manager = Person("manager")
    departments = [
        Department(share, add_department(manager, log, index, share))
        for index, share in enumerate(SHARES)
    ]
    in_progress = []
    for count in range(1, REQUESTS + 1):
        if count % REQUESTS_A_PERIOD == 0:
            start_period(manager, departments, in_progress)
        ask(manager, random.choice(departments))
        if random.random() < 0.8:
            in_progress.append(take_from_model(departments))
            take(manager, *in_progress[-1])
        if len(in_progress) > 3:
            finish(manager, *in_progress.pop(0))

    began = time.monotonic()
    queue = [job["number"] for job in manager.call("board/get")["queue"]]
    print(f"A queue of {len(queue)} took {(time.monotonic() - began) * 1000:.0f} ms to read.")
    left = sum(len(it.waiting) for it in departments)
    assert queue == [take_from_model(departments)[1] for _ in range(left)]


random.seed(1)
with running_server() as server_log:
    work(server_log)
