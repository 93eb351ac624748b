#!/usr/bin/env python3
# One member writes for as long as they're let. Their allowance of 200 MB has to stop them before the
# server is full, which would refuse everyone's writes. It's full at three quarters of STET_MEMORY.
# There's a run for each way that a request can keep much more than it sends.
import itertools
import string

from harness import PEOPLE, TEAMS, call, empty_folder, new_bridge, send, serving, sign_in

METER = {"value": 1, "unit": "m"}
COSTLY_UNIT = "deg6*deg6*deg6*deg6"  # Its exact size has over 1,500 digits.


def long_name(number):
    return str(number).ljust(64, "_")


def criteria(bridge, part, tolerance, limits={}, schedule={}, negligible={}):
    body = {"tolerance_percent": tolerance, "limits": limits, "schedule": schedule, "negligible": negligible}
    return "chief", "PUT", f"{bridge}/parts/{part}", body


def sheet(bridge, part, revision, results, team="designer"):
    return team, "POST", f"{bridge}/parts/{part}/sheets", {"revision": revision, "results": results}


# Each revision keeps the names of all the figures that were withdrawn before it.
def withdrawn_names(bridge):
    yield criteria(bridge, "deck", 2)
    for at in range(5):
        yield sheet(bridge, "deck", at + 1, {long_name(at * 200 + n): METER for n in range(199)})
    for revision in itertools.count(6):
        yield sheet(bridge, "deck", revision, {"a": METER})


# Each input is kept with its part's name.
def short_inputs(bridge):
    names = string.ascii_letters[:45]
    results = {name: {**METER, "derived_from": list(names[:at])} for at, name in enumerate(names)}
    yield criteria(bridge, long_name(0), 2)
    for revision in itertools.count(1):
        yield sheet(bridge, long_name(0), revision, results)


def costly_figures(bridge):
    yield criteria(bridge, "deck", 2)
    for revision in itertools.count(1):
        yield sheet(bridge, "deck", revision, {n: {"value": 1e-60, "unit": COSTLY_UNIT} for n in range(200)})


# The limits and the negligible differences are each about half, so missing either fills the server.
def costly_criteria(bridge):
    negligible = {n: {"value": 1, "unit": COSTLY_UNIT} for n in range(200)}
    for most in itertools.count():
        limits = {n: {"at_most": most, "unit": COSTLY_UNIT} for n in range(200)}
        yield criteria(bridge, "deck", 2, limits, negligible=negligible)


# A schedule is kept with an index of each team's own names.
def short_own_names(bridge):
    yield criteria(bridge, "deck", 2)
    for team in TEAMS:
        yield sheet(bridge, "deck", 1, {"a": METER}, team)
    schedule = {n: {"designer": str(n), "checker": str(n)} for n in range(200)}
    for tolerance in itertools.cycle([3, 4]):
        yield criteria(bridge, "deck", tolerance, schedule=schedule)


# All of the parts rest on the first, so each amendment of it issues 100 certificates.
def reissued_certificates(bridge):
    for part in range(100):
        yield criteria(bridge, long_name(part), 2)
        figure = {**METER, "derived_from": [long_name(0) + ".a"] if part else []}
        for team in TEAMS:
            yield sheet(bridge, long_name(part), 1, {"a": figure}, team)
    for tolerance in itertools.cycle([3, 4]):
        yield criteria(bridge, long_name(0), tolerance)


def exhaust(requests):
    sign_in("/join", PEOPLE + ["bystander"])
    bridge = new_bridge("Full")
    for count, request in enumerate(requests(bridge)):
        status, reply = send(*request)
        if status >= 300:
            break
    print(f"{requests.__name__}: {status} {reply['error']} after {count} requests", flush=True)
    assert reply["error"] == "over_allowance"
    call("bystander", "POST", "/bridges", {"name": "Another"})


for requests in [withdrawn_names, short_inputs, costly_figures, costly_criteria, short_own_names, reissued_certificates]:
    with empty_folder() as folder, serving(folder, STET_MEMORY="400M"):
        exhaust(requests)
