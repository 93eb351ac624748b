#!/usr/bin/env python3
# Runs the largest bridge of test/largest.py with the largest schedule in every part. It takes over a
# minute. Run it in an empty folder, with PROGRAM set to the built server and PORT to a free port.
import os
import sys

sys.dont_write_bytecode = True
sys.path.insert(0, os.path.join(os.path.dirname(os.path.abspath(__file__)), "..", "test"))
from harness import TEAMS, call
from largest import PARTS, RESULTS, dispute, fill, name, run, undermine


# The first prefix is that of the quantities, and the others are those of the teams' own names.
def schedule(prefixes):
    return {
        name(prefixes[0], at): {team: name(prefix, at) for team, prefix in zip(TEAMS, prefixes[1:])}
        for at in range(RESULTS)
    }


def amend_first_part(bridge):
    part = f"{bridge}/parts/{name('p', 0)}"
    call("chief", "PUT", part, {**call("chief", "GET", part)["criteria"], "tolerance_percent": 2})


# Nothing that's scheduled or limited is given, so a part has 800 quantities. All but the last of
# each team's results are working.
def read_most_working(bridge):
    amend_first_part(bridge)
    agenda = call("chief", "GET", f"{bridge}/agenda")
    assert len(agenda["first"]) + len(agenda["later"]) == PARTS * (2 * RESULTS + 2)
    last = name("p", PARTS - 1)
    quantities = call("chief", "GET", f"{bridge}/parts/{last}/comparison")["quantities"]
    assert sum(row["is_working"] for row in quantities) == 2 * (RESULTS - 1)
    assert len(call("chief", "GET", f"{bridge}/parts/{last}/certificate")["unsettled"]) == 2 * (RESULTS + PARTS)
    thread = call("chief", "GET", f"{bridge}/queries/{last}.{name('d', RESULTS - 1)}")
    assert len(thread["may_follow_from"]) == PARTS - 1


def with_schedules():
    bridge = fill("dc", schedule("qdc"))  # Every result and every input is renamed.
    amend_first_part(bridge)
    query = dispute(bridge, revision=3, prefix="c")
    undermine(bridge)
    read_most_working(fill("dc", schedule("sxy")))
    return bridge, query


run(with_schedules)
