#!/usr/bin/env python3
# One member writes for as long as they're let. Their allowance of 200 MB has to stop them before the
# server is full, which would refuse everyone's writes. It's full at three quarters of STET_MEMORY.
# There's a run for each way that a request can keep much more than it sends.
import http.client
import itertools
import json
import os
import string
import subprocess
import tempfile

METER = {"value": 1, "unit": "m"}
COSTLY_UNIT = "deg6*deg6*deg6*deg6"  # Its exact size has over 1,500 digits.
tokens = {}


def send(who, method, path, body):
    headers = {"Content-Type": "application/json"}
    if who:
        headers["Authorization"] = "Bearer " + tokens[who]
    connection = http.client.HTTPConnection("127.0.0.1", int(os.environ["PORT"]), timeout=120)
    connection.request(method, path, json.dumps(body, separators=(",", ":")), headers)
    response = connection.getresponse()
    reply = json.loads(response.read())
    connection.close()
    return response.status, reply


def call(*request):
    status, reply = send(*request)
    assert status < 300, (request[:3], status, reply)
    return reply


def long_name(number):
    return str(number).ljust(64, "_")


def criteria(bridge, part, tolerance, limits={}, schedule={}, negligible={}):
    body = {"tolerance_percent": tolerance, "limits": limits, "schedule": schedule, "negligible": negligible}
    return "chief", "PUT", f"{bridge}/parts/{part}", body


def sheet(bridge, part, revision, results, team="designer"):
    return team, "POST", f"{bridge}/parts/{part}/sheets", {"revision": revision, "results": results}


# Each revision keeps the names of all the figures that were withdrawn before it.
def withdrawn_names(bridge):
    yield criteria(bridge, "deck", 2)
    for at in range(5):
        yield sheet(bridge, "deck", at + 1, {long_name(at * 200 + n): METER for n in range(199)})
    for revision in itertools.count(6):
        yield sheet(bridge, "deck", revision, {"a": METER})


# Each input is kept with its part's name.
def short_inputs(bridge):
    names = string.ascii_letters[:45]
    results = {name: {**METER, "derived_from": list(names[:at])} for at, name in enumerate(names)}
    yield criteria(bridge, long_name(0), 2)
    for revision in itertools.count(1):
        yield sheet(bridge, long_name(0), revision, results)


def costly_figures(bridge):
    yield criteria(bridge, "deck", 2)
    for revision in itertools.count(1):
        yield sheet(bridge, "deck", revision, {n: {"value": 1e-60, "unit": COSTLY_UNIT} for n in range(200)})


# The limits and the negligible differences are each about half, so missing either fills the server.
def costly_criteria(bridge):
    negligible = {n: {"value": 1, "unit": COSTLY_UNIT} for n in range(200)}
    for most in itertools.count():
        limits = {n: {"at_most": most, "unit": COSTLY_UNIT} for n in range(200)}
        yield criteria(bridge, "deck", 2, limits, negligible=negligible)


# A schedule is kept with an index of each team's own names.
def short_own_names(bridge):
    yield criteria(bridge, "deck", 2)
    for team in ["designer", "checker"]:
        yield sheet(bridge, "deck", 1, {"a": METER}, team)
    schedule = {n: {"designer": str(n), "checker": str(n)} for n in range(200)}
    for tolerance in itertools.cycle([3, 4]):
        yield criteria(bridge, "deck", tolerance, schedule=schedule)


# All of the parts rest on the first, so each amendment of it issues 100 certificates.
def reissued_certificates(bridge):
    for part in range(100):
        yield criteria(bridge, long_name(part), 2)
        figure = {**METER, "derived_from": [long_name(0) + ".a"] if part else []}
        for team in ["designer", "checker"]:
            yield sheet(bridge, long_name(part), 1, {"a": figure}, team)
    for tolerance in itertools.cycle([3, 4]):
        yield criteria(bridge, long_name(0), tolerance)


def exhaust(requests):
    for who in ["chief", "designer", "checker", "bystander"]:
        tokens[who] = call(None, "POST", "/join", {"name": who, "password": "a long password"})["token"]
    bridge = "/bridges/" + call("chief", "POST", "/bridges", {"name": "Full"})["id"]
    for team in ["designer", "checker"]:
        call("chief", "PUT", f"{bridge}/people/{team}", {"role": team})

    for count, request in enumerate(requests(bridge)):
        status, reply = send(*request)
        if status >= 300:
            break
    print(f"{requests.__name__}: {status} {reply['error']} after {count} requests", flush=True)
    assert reply["error"] == "over_allowance"
    call("bystander", "POST", "/bridges", {"name": "Another"})


for requests in [withdrawn_names, short_inputs, costly_figures, costly_criteria, short_own_names, reissued_certificates]:
    with tempfile.TemporaryDirectory(dir=".") as folder:
        settings = {**os.environ, "DATA": folder, "STET_MEMORY": "400M"}
        server = subprocess.Popen([os.environ["PROGRAM"]], env=settings, stdout=subprocess.PIPE, stderr=subprocess.DEVNULL)
        try:
            assert server.stdout.readline(), "the server didn't start"
            exhaust(requests)
        finally:
            server.kill()
            server.wait()
