#!/usr/bin/env python3
"""One lead writes a great deal, and the screens that others depend on have to stay small."""
import json

from support.served import Person, add_department, running_server

LONGEST = "\x01" * 5000  # JSON takes six bytes for each of these.
BATCH = 200


def write_batch(lead):
    for _ in range(BATCH):
        lead.call("lists/add", wording={"title": "t" * 120, "details": LONGEST})
        lead.call("history/comment", number=1, text=LONGEST)


with running_server() as log:
    manager = Person("manager")
    write_batch(add_department(manager, log, 0, 1))
    sizes = [
        len(json.dumps(manager.call("estimates/needed"))),
        len(json.dumps(manager.call("history/of_request", number=1))),
    ]
    assert max(sizes) < 2_000_000, sizes
