#!/usr/bin/env python3
# Opens data that was saved before rules 8 and 9, by the build of commit 7f59a01. It has the accounts
# chief, designer, checker and a@b.c, and one bridge:
# - The deck is certified on the designer's sag, though the load that it's from was ruled against.
# - The pier is certified on a figure that the checker sent after a token sheet.
# - The tower has a query, on which the designer has backed its own height.
import contextlib
import os
import tarfile

from harness import call, empty_folder, serving, sign_in

HERE = os.path.dirname(__file__)


@contextlib.contextmanager
def unpacked(file):
    with empty_folder() as folder, tarfile.open(os.path.join(HERE, file)) as archive:
        archive.extractall(folder)
        yield folder


@contextlib.contextmanager
def old_bridge(file="old_data.tar.gz", accounts=("chief", "designer", "checker", "a@b.c")):
    with unpacked(file) as folder, serving(folder):
        sign_in("/login", accounts)
        yield "/bridges/" + call("chief", "GET", "/bridges")["bridges"][0]["id"]


# None of these changes has anything to do with the deck.
def sheet(bridge):
    results = {"height": {"value": 95, "unit": "m"}}
    call("checker", "POST", f"{bridge}/parts/tower/sheets", {"revision": 2, "results": results})


def amendment(bridge):
    call("chief", "PUT", f"{bridge}/parts/tower", {"tolerance_percent": 3})


def decision(bridge):
    query = f"{bridge}/queries/tower.height"
    version = call("checker", "GET", query)["current"]["query"]["version"]
    call("checker", "POST", f"{query}/answers", {"version": version, "backs": "designer", "text": "Agreed."})


for change in [sheet, amendment, decision]:
    with old_bridge() as bridge:
        pier = call("chief", "GET", f"{bridge}/parts/pier/certificate")
        assert [row["revised_after_opening"] for row in pier["rests_on"]] == [["checker"]]

        change(bridge)
        deck = call("chief", "GET", f"{bridge}/parts/deck/certificate")
        assert [(item["quantity"], item["undermined_for"]) for item in deck["unsettled"]] == [("deck.sag", ["designer"])]
        [issued] = call("chief", "GET", f"{bridge}/parts/deck/certificates")["certificates"]
        assert "reopened" in issued["certificate"]
        assert call("chief", "GET", f"{bridge}/parts/pier/certificate") == pier

# Criteria that were saved with no schedule or negligible differences show both as empty.
with old_bridge() as bridge:
    tower = call("chief", "GET", f"{bridge}/parts/tower")
    assert tower["criteria"]["schedule"] == tower["criteria"]["negligible"] == {}
    assert call("chief", "PUT", f"{bridge}/parts/tower", tower["criteria"]) == tower

    own_names = {"designer": "height", "checker": "height"}
    call("chief", "PUT", f"{bridge}/parts/tower", {**tower["criteria"], "schedule": {"H": own_names}})
    assert call("chief", "GET", f"{bridge}/queries/tower.H")["current"]["own_names"] == own_names


def check_removed(bridge):
    assert call("chief", "GET", f"{bridge}/people")["people"] == [{"name": "chief", "role": "chief"}]
    call("a@b.c", "GET", bridge, status=404)
    call("a@b.c", "DELETE", f"{bridge}/people/chief", status=404)
    call("chief", "PUT", f"{bridge}/people/a@b.c", {"role": "chief"}, status=404)
    call("chief", "DELETE", f"{bridge}/people/x@y.z", status=404)


# An account with an @ is removed like any other, and still can't be appointed.
for spelling in ["a@b.c", "a%40b.c", "A@B.C"]:
    with unpacked("old_data.tar.gz") as folder:
        with serving(folder):
            sign_in("/login", ["chief", "a@b.c"])
            bridge = "/bridges/" + call("a@b.c", "POST", "/bridges", {"name": "Narrows"})["id"]
            call("a@b.c", "PUT", f"{bridge}/people/chief", {"role": "chief"})
            assert call("a@b.c", "DELETE", f"{bridge}/people/{spelling}", status=409)["error"] == "yourself"
            assert call("chief", "DELETE", f"{bridge}/people/{spelling}") is None
            check_removed(bridge)
        with serving(folder):
            sign_in("/login", ["chief", "a@b.c"])
            check_removed(bridge)

# The build of commit 763cf5d saved a schedule that now gets 400. In its deck, the designer gave a as
# 1 m and b as 2 m, and the checker gave b as 1 m and c as 2 m.
with old_bridge("old_schedule.tar.gz", ["chief", "checker"]) as bridge:
    deck = f"{bridge}/parts/deck"
    saved = call("chief", "GET", deck)
    assert saved["criteria"]["schedule"] == {"a": {"checker": "b"}, "b": {}}
    query = call("chief", "GET", f"{bridge}/queries/deck.b")["current"]["query"]
    assert (query["reason"], query["status"]) == ("designer_only", "revision_needed")

    # Sheets are still taken while it stands, but it can't be sent again or left out.
    results = {"b": {"value": 1000, "unit": "mm"}, "c": {"value": 2, "unit": "m"}}
    call("checker", "POST", f"{deck}/sheets", {"revision": 2, "results": results})
    call("chief", "PUT", deck, {**saved["criteria"], "tolerance_percent": 3}, status=400)
    assert call("chief", "PUT", deck, {"tolerance_percent": 3}, status=409)["error"] == "would_drop"

    call("chief", "PUT", deck, {**saved["criteria"], "schedule": {"a": {"checker": "b"}, "b": {"checker": "c"}}})
    assert call("chief", "GET", f"{deck}/certificate")["status"] == "certified"
    assert call("chief", "GET", f"{deck}?revision=2") == saved


# The build of commit bcc6e3e certified the deck on the designer's k as working, though it had been
# ruled against, and certified the pier on it too. The tower is as in the first bridge.
def contested_bridge():
    return old_bridge("old_contest.tar.gz", ["chief", "designer", "checker"])


def certificates(bridge):
    return [call("chief", "GET", f"{bridge}/parts/{part}/certificate") for part in ["deck", "pier"]]


for change in [sheet, amendment, decision]:
    with contested_bridge() as bridge:
        assert [shown["number"] for shown in certificates(bridge)] == [1, 1]
        change(bridge)
        for shown in certificates(bridge):
            assert [(item["quantity"], item["query"]["status"]) for item in shown["unsettled"]] == [("deck.k", "awaiting_answers")]

# Until then they show what they were issued on. That decision may be the one that settles k.
with contested_bridge() as bridge:
    issued = certificates(bridge)
    assert [(shown["rests_on"][0]["quantity"], shown["rests_on"][0]["is_working"]) for shown in issued] == [("deck.k", True)] * 2
    query = f"{bridge}/queries/deck.k"
    remark = {"version": call("chief", "GET", query)["current"]["query"]["version"], "text": "As calculated."}
    for team in ["designer", "checker"]:
        call(team, "POST", f"{query}/answers", {**remark, "backs": team})
        assert certificates(bridge) == issued

    receipt = call("chief", "POST", f"{query}/ruling", {**remark, "adopts": "designer"})
    assert receipt["certificates"] == {"reopened": ["deck", "pier"], "issued": ["deck", "pier"]}
    for shown in certificates(bridge):
        assert (shown["number"], shown["rests_on"][0]["positions"]["ruling"]) == (2, "designer")
