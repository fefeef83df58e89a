#!/usr/bin/env python3
"""One lead writes a great deal, and the screens that others depend on have to stay small.

This finds each query by itself. A reply may grow by a short row for each request, but not by its
details, its comments or the question that it's on hold for.
"""
import json
import re
from pathlib import Path

from support.served import Person, add_department, running_server

SOURCE = Path(__file__).parent.parent / "src"
LONGEST = "\x01" * 5000  # JSON takes six bytes for each of these.
BATCH = 200
REQUESTS_A_BATCH = 2 * BATCH  # Half of them are put on hold.
EVERY_NUMBER = list(range(1, 2 * REQUESTS_A_BATCH + 1))
MOST_BYTES_A_ROW = 500
MOST_BYTES_A_REPLY = 2_000_000


def write_batch(lead):
    for _ in range(BATCH):
        lead.call("lists/add", wording={"title": "t" * 120, "details": LONGEST})
        lead.call("history/comment", number=1, text=LONGEST)
        stalled = lead.call("lists/add", wording={"title": "t" * 120})
        lead.call("holds/start", number=stalled, question=LONGEST)


def reply_sizes(manager):
    sizes = {}
    for file in SOURCE.glob("*.stet"):
        for name, parameters in re.findall(r"export query (\w+)\(([^)]*)\)", file.read_text()):
            route = f"{file.stem}/{name}"
            arguments = dict.fromkeys(re.findall(r"(\w+): Int", parameters), 1)
            arguments |= dict.fromkeys(re.findall(r"(\w+): Set<Int>", parameters), EVERY_NUMBER)
            sizes[route] = len(json.dumps(manager.call(route, **arguments)))
    return sizes


with running_server() as log:
    manager = Person("manager")
    lead = add_department(manager, log, 0, 1)
    write_batch(lead)
    before = reply_sizes(manager)
    write_batch(lead)
    after = reply_sizes(manager)

    # Nobody can have one title sent over and over.
    lead.call("links/to_requests", status=400, numbers=[1, 1])

assert {"estimates/needed", "history/of_request", "holds/anywhere"} <= after.keys()
swollen = {
    route: (before[route], size)
    for route, size in after.items()
    if size > min(before[route] + REQUESTS_A_BATCH * MOST_BYTES_A_ROW, MOST_BYTES_A_REPLY)
}
assert not swollen, swollen
