#!/usr/bin/env python3
"""Puts a few years of requests through the built server, over HTTP.

A plain model of the brief, in exact fractions, chooses each job. The server refuses any job but the
one that it thinks is next, so the two have to agree every time.
"""
import random
import time
from fractions import Fraction

from support.served import Person, add_department, running_server

SHARES = [1, 2, 3, 3, 7]
REQUESTS = 2000
REQUESTS_A_PERIOD = 700
LONGEST = "📈" * 5000


class Department:
    def __init__(self, share, lead):
        self.share, self.lead = share, lead
        self.used = 0
        self.waiting = []  # Each is a request's number and its estimate, top first.
        self.held = []  # The numbers of its requests and jobs that are on hold.

    def listed(self):
        return [it for it in self.waiting if it[0] not in self.held]

    def reorder(self, listed):
        """Those on hold stay where they are, and the rest fill the other places."""
        self.waiting = [it if it[0] in self.held else listed.pop(0) for it in self.waiting]


def take_from_model(departments):
    waiting = [it for it in departments if it.listed()]
    chosen = min(waiting, key=lambda it: (Fraction(it.used, it.share), it.listed()[0][0]))
    number, estimate = chosen.listed()[0]
    chosen.waiting.remove((number, estimate))
    chosen.used += estimate
    return chosen, number, estimate


def ask(manager, department):
    wording = {"title": "t" * 120, "details": "d" * 5000}  # Both are as long as they may be.
    number, estimate = department.lead.call("lists/add", wording=wording), random.randint(1, 6)
    manager.call("estimates/set", seen={"number": number, "wording": wording}, hours=estimate)
    listed = department.listed()
    place = random.randint(0, len(listed))
    if place < len(listed):
        ahead = [it[0] for it in listed[:place]]
        department.lead.call("lists/move", number=number, above=listed[place][0], ahead=ahead)
    department.waiting.append((number, estimate))
    department.reorder(listed[:place] + [(number, estimate)] + listed[place:])


def hold(person, department, number):
    person.call("holds/start", number=number, question=LONGEST)
    department.held.append(number)


def end_hold(department, number):
    hold_id = department.lead.call("requests/one", number=number)["hold"]["id"]
    department.lead.call("holds/end", number=number, hold_id=hold_id, answer=LONGEST)
    department.held.remove(number)


def stall_or_resume(department):
    if department.listed() and random.random() < 0.2:
        hold(department.lead, department, random.choice(department.listed()[:3])[0])
    if department.held and random.random() < 0.15:
        end_hold(department, random.choice(department.held))


def take(manager, department, number, estimate):
    if random.random() < 0.2:  # Its lead rewrites it at the last moment.
        seen = manager.call("requests/one", number=number)["as_read"]
        wording = {"title": "\u200e" * 119 + "売", "details": "📈" * 5000}
        change = {"was": seen["wording"], "now": wording}
        department.lead.call("lists/rewrite", number=number, change=change)
        refusal = manager.call("jobs/take_next", status=400, number=number)
        assert "edited since it was estimated" in refusal["message"]
        manager.call("estimates/set", seen=seen | {"wording": wording}, hours=estimate)
    manager.call("jobs/take_next", number=number)
    if random.random() < 0.2:
        hold(manager, department, number)


def start_period(manager, departments, in_progress):
    manager.call("planning/start_period", ending=manager.call("planning/get")["period"])
    for department in departments:
        department.used = sum(estimate for owner, _, estimate in in_progress if owner is department)
    for job in manager.call("requests/all"):
        if job["status"] in ["finished", "called_off"]:
            manager.call("timesheet/record", status=403, number=job["number"], hours=1000)


def close(manager, department, number, estimate):
    hours, is_unwanted = random.randint(1, 9), random.random() < 0.2
    if is_unwanted:
        manager.call("timesheet/record", number=number, hours=hours)
    job = manager.call("requests/one", number=number)["summary"]
    seen = {field: job[field] for field in ["number", "analyst", "stage_since", "spent"]}
    if is_unwanted:
        manager.call("jobs/call_off", seen=seen, reason=LONGEST)
        department.held = [it for it in department.held if it != number]
    else:
        if number in department.held:
            manager.call("jobs/finish", status=403, seen=seen, last_hours=hours)
            end_hold(department, number)
        manager.call("jobs/finish", seen=seen, last_hours=hours)
    department.used += hours - estimate


def timed(manager, route, **arguments):
    began = time.monotonic()
    reply = manager.call(route, **arguments)
    print(f"{route} took {(time.monotonic() - began) * 1000:.0f} ms.")
    return reply


def compare_at_end(manager, departments, in_progress):
    for index, department in enumerate(departments):
        shown = timed(manager, "holds/in_department", id=index + 1)["items"]
        assert [it["request"]["number"] for it in shown] == department.held[:50]

    queue = timed(manager, "board/get")["queue"]
    assert len(queue) == sum(len(it.listed()) for it in departments)
    ahead = sum(estimate for owner, number, estimate in in_progress if number not in owner.held)
    for job in queue:
        _, number, estimate = take_from_model(departments)
        assert (job["number"], job["place"]["hours_ahead"]) == (number, ahead)
        ahead += estimate


def work(log):
    manager = Person("manager")
    departments = [
        Department(share, add_department(manager, log, index, share))
        for index, share in enumerate(SHARES)
    ]
    in_progress = []
    for count in range(1, REQUESTS + 1):
        if count % REQUESTS_A_PERIOD == 0:
            start_period(manager, departments, in_progress)
        ask(manager, random.choice(departments))
        stall_or_resume(random.choice(departments))
        if any(it.listed() for it in departments) and random.random() < 0.8:
            in_progress.append(take_from_model(departments))
            take(manager, *in_progress[-1])
        if len(in_progress) > 3:
            close(manager, *in_progress.pop(0))

    compare_at_end(manager, departments, in_progress)


random.seed(1)
with running_server() as server_log:
    work(server_log)
