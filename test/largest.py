#!/usr/bin/env python3
# Runs the largest bridge that the limits allow through the built server, with the longest names and
# numbers and a costly unit. Each part is derived from the one before it, so one revision reopens all.
from harness import PEOPLE, TEAMS, call, empty_folder, new_bridge, serving, sign_in, slowest

PARTS, RESULTS, INPUTS_EACH = 100, 200, 5
UNIT = "ksi^6*deg^6/mph^6/psf^6"


def name(prefix, number):
    return f"{prefix}{number:03}".ljust(64, "_")


def number(first_digit):
    return f"{first_digit}.{'7' * 34}e-60"


def sheet(part, revision, first_digit, prefix="q"):
    results = {}
    for at in range(RESULTS):
        earlier = range(part * RESULTS + at - INPUTS_EACH, part * RESULTS + at)
        inputs = [name("p", n // RESULTS) + "." + name(prefix, n % RESULTS) for n in earlier if n >= 0]
        results[name(prefix, at)] = {"value": number(first_digit), "unit": UNIT, "derived_from": inputs}
    return {"revision": revision, "results": results}


# Each team's names begin with its prefix, and those of the limits and negligible differences with q.
def fill(prefixes, schedule=None):
    bridge = new_bridge("Long")
    limit = {"at_least": number(1), "at_most": number(8), "unit": UNIT}
    criteria = {"tolerance_percent": number(1), "limits": {name("q", at): limit for at in range(RESULTS)}}
    # This is too small to cover the difference in `dispute`, so the tolerance is tried there too.
    criteria["negligible"] = {name("q", at): {"value": number(0), "unit": UNIT} for at in range(RESULTS)}

    # Criteria that a schedule will replace are kept small, or two bridges would use up the chief's allowance.
    for part in range(PARTS):
        call("chief", "PUT", f"{bridge}/parts/{name('p', part)}", {"tolerance_percent": 2} if schedule else criteria)
    call("chief", "PUT", f"{bridge}/parts/another", criteria, status=409)

    # Own names need an open part. Token sheets open it, while amendments are still quick.
    if schedule:
        token = {"revision": 1, "results": {"token": {"value": 1, "unit": "m"}}}
        for part in range(PARTS):
            for team in TEAMS:
                call(team, "POST", f"{bridge}/parts/{name('p', part)}/sheets", token)
            call("chief", "PUT", f"{bridge}/parts/{name('p', part)}", {**criteria, "schedule": schedule})

    for team, prefix in zip(TEAMS, prefixes):
        for part in range(PARTS):
            results = sheet(part, 2 if schedule else 1, 2, prefix)
            call(team, "POST", f"{bridge}/parts/{name('p', part)}/sheets", results)
    return bridge


def dispute(bridge, revision=2, prefix="q"):
    first, last = (f"{bridge}/parts/{name('p', part)}" for part in [0, PARTS - 1])
    assert len(call("chief", "GET", f"{last}/certificate")["rests_on"]) == PARTS * RESULTS
    receipt = call("checker", "POST", f"{first}/sheets", sheet(0, revision, 3, prefix))
    assert len(receipt["certificates"]["reopened"]) == PARTS

    agenda = call("chief", "GET", f"{bridge}/agenda")
    assert [item["quantity"] for item in agenda["first"]] == [name("p", 0) + "." + name("q", 0)]
    query = f"{bridge}/queries/{agenda['first'][0]['quantity']}"
    remark = {"version": agenda["first"][0]["query"]["version"], "text": "x" * 10_000}
    for team in TEAMS:
        call(team, "POST", f"{query}/answers", {**remark, "backs": team})
    assert call("chief", "POST", f"{query}/ruling", {**remark, "adopts": "checker"})["status"] == "settled"
    assert len(call("chief", "GET", f"{last}/comparison")["quantities"]) == RESULTS
    return query


# The designer's first figure has been rejected. Rejecting the checker's second undermines the rest.
def undermine(bridge):
    first, second = (name("p", 0) + "." + name("q", at) for at in range(2))
    version = call("chief", "GET", f"{bridge}/queries/{second}")["current"]["query"]["version"]
    answer = {"version": version, "backs": "designer", "text": "x" * 10_000}
    for team in TEAMS:
        call(team, "POST", f"{bridge}/queries/{second}/answers", answer)

    later = call("chief", "GET", f"{bridge}/agenda")["later"]
    assert [item["undermined_for"] for item in later] == [TEAMS] * (PARTS * RESULTS - 2)
    assert call("chief", "GET", f"{bridge}/queries/{later[-1]['quantity']}")["rejected_inputs"] == [first, second]


# When no names match, there are three queries for each of a team's results.
def read_most_queries(bridge):
    agenda = call("chief", "GET", f"{bridge}/agenda")
    assert len(agenda["first"]) + len(agenda["later"]) == 3 * PARTS * RESULTS
    last = name("p", PARTS - 1)
    assert len(call("chief", "GET", f"{bridge}/parts/{last}/certificate")["unsettled"]) > 2 * PARTS * RESULTS
    thread = call("chief", "GET", f"{bridge}/queries/{last}.{name('d', RESULTS - 1)}")
    assert len(thread["may_follow_from"]) == PARTS * RESULTS - 1


# `build` returns a bridge, and its query that was ruled on.
def run(build):
    try:
        with empty_folder() as folder:
            with serving(folder):
                sign_in("/join", PEOPLE)
                bridge, query = build()

            # That server was killed, so this shows that it's all really on the disk.
            with serving(folder) as server:
                assert len(call("checker", "GET", query)["discussion"]) == 3
                assert all(part["status"] == "unsettled" for part in call("chief", "GET", bridge)["parts"])
                server.terminate()
                assert server.wait(30) == 0
    finally:
        for route, seconds in slowest.items():
            print(f"{route}: at most {seconds:.2f} s")


def without_schedules():
    bridge = fill("qq")
    query = dispute(bridge)
    undermine(bridge)
    read_most_queries(fill("dc"))
    return bridge, query


if __name__ == "__main__":
    run(without_schedules)
