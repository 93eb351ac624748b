#!/usr/bin/env python3
# Opens data that earlier builds saved. Each of the three archives has the accounts chief, designer
# and checker, and one bridge.
import contextlib
import os
import tarfile

from harness import PEOPLE, TEAMS, call, empty_folder, serving, sign_in

# From commit 7f59a01, before figures could be undermined. It also has the account a@b.c.
# - The deck is certified on the designer's sag, though the load that it's from was ruled against.
# - The pier is certified on a figure that the checker sent after a token sheet.
# - The tower has a query, on which the designer has backed its own height.
UNDERMINED = "old_data.tar.gz"

# From commit 763cf5d. The deck has a schedule that would now get 400. In it, the designer gave a as
# 1 m and b as 2 m, and the checker gave b as 1 m and c as 2 m.
BAD_SCHEDULE = "old_schedule.tar.gz"

# From commit bcc6e3e, before figures could be contested. The deck is certified on the designer's k as
# working, though it had been ruled against, and so is the pier. The tower is as in UNDERMINED.
CONTESTED = "old_contest.tar.gz"


@contextlib.contextmanager
def unpacked(archive):
    with empty_folder() as folder, tarfile.open(os.path.join(os.path.dirname(__file__), archive)) as file:
        file.extractall(folder)
        yield folder


# Serves a fresh copy of an archive, and gives its bridge's path.
@contextlib.contextmanager
def old_bridge(archive):
    with unpacked(archive) as folder, serving(folder):
        sign_in("/login", PEOPLE)
        yield "/bridges/" + call("chief", "GET", "/bridges")["bridges"][0]["id"]


def certificates(bridge):
    return [call("chief", "GET", f"{bridge}/parts/{part}/certificate") for part in ["deck", "pier"]]


def remark_on(query):
    return {"version": call("chief", "GET", query)["current"]["query"]["version"], "text": "As calculated."}


def revise_tower(bridge):
    results = {"height": {"value": 95, "unit": "m"}}
    call("checker", "POST", f"{bridge}/parts/tower/sheets", {"revision": 2, "results": results})


def amend_tower(bridge):
    call("chief", "PUT", f"{bridge}/parts/tower", {"tolerance_percent": 3})


def decide_tower(bridge):
    query = f"{bridge}/queries/tower.height"
    call("checker", "POST", f"{query}/answers", {**remark_on(query), "backs": "designer"})


def expect_removed(bridge):
    assert call("chief", "GET", f"{bridge}/people")["people"] == [{"name": "chief", "role": "chief"}]
    call("a@b.c", "GET", bridge, status=404)
    call("a@b.c", "DELETE", f"{bridge}/people/chief", status=404)
    call("chief", "PUT", f"{bridge}/people/a@b.c", {"role": "chief"}, status=404)
    call("chief", "DELETE", f"{bridge}/people/x@y.z", status=404)


def any_change_reopens_an_undermined_certificate(change):
    with old_bridge(UNDERMINED) as bridge:
        _, pier = certificates(bridge)
        assert [row["revised_after_opening"] for row in pier["rests_on"]] == [["checker"]]

        change(bridge)
        deck, pier_afterward = certificates(bridge)
        assert [(item["quantity"], item["undermined_for"]) for item in deck["unsettled"]] == [("deck.sag", ["designer"])]
        [issued] = call("chief", "GET", f"{bridge}/parts/deck/certificates")["certificates"]
        assert "reopened" in issued["certificate"]
        assert pier_afterward == pier


def old_criteria_show_later_fields_as_empty_and_can_be_amended():
    with old_bridge(UNDERMINED) as bridge:
        tower = call("chief", "GET", f"{bridge}/parts/tower")
        assert tower["criteria"]["schedule"] == tower["criteria"]["negligible"] == {}
        assert call("chief", "PUT", f"{bridge}/parts/tower", tower["criteria"]) == tower

        own_names = {"designer": "height", "checker": "height"}
        call("chief", "PUT", f"{bridge}/parts/tower", {**tower["criteria"], "schedule": {"H": own_names}})
        assert call("chief", "GET", f"{bridge}/queries/tower.H")["current"]["own_names"] == own_names


def an_account_with_an_at_sign_can_be_removed_but_not_appointed(spelling):
    with unpacked(UNDERMINED) as folder:
        with serving(folder):
            sign_in("/login", ["chief", "a@b.c"])
            bridge = "/bridges/" + call("a@b.c", "POST", "/bridges", {"name": "Narrows"})["id"]
            call("a@b.c", "PUT", f"{bridge}/people/chief", {"role": "chief"})
            assert call("a@b.c", "DELETE", f"{bridge}/people/{spelling}", status=409)["error"] == "yourself"
            assert call("chief", "DELETE", f"{bridge}/people/{spelling}") is None
            expect_removed(bridge)
        with serving(folder):
            sign_in("/login", ["chief", "a@b.c"])
            expect_removed(bridge)


def a_bad_schedule_stands_until_it_is_mended():
    with old_bridge(BAD_SCHEDULE) as bridge:
        deck = f"{bridge}/parts/deck"
        saved = call("chief", "GET", deck)
        assert saved["criteria"]["schedule"] == {"a": {"checker": "b"}, "b": {}}
        query = call("chief", "GET", f"{bridge}/queries/deck.b")["current"]["query"]
        assert (query["reason"], query["status"]) == ("designer_only", "revision_needed")

        # Sheets are still taken while it stands, but it can't be sent again or left out.
        results = {"b": {"value": 1000, "unit": "mm"}, "c": {"value": 2, "unit": "m"}}
        call("checker", "POST", f"{deck}/sheets", {"revision": 2, "results": results})
        call("chief", "PUT", deck, {**saved["criteria"], "tolerance_percent": 3}, status=400)
        assert call("chief", "PUT", deck, {"tolerance_percent": 3}, status=409)["error"] == "would_drop"

        call("chief", "PUT", deck, {**saved["criteria"], "schedule": {"a": {"checker": "b"}, "b": {"checker": "c"}}})
        assert call("chief", "GET", f"{deck}/certificate")["status"] == "certified"
        assert call("chief", "GET", f"{deck}?revision=2") == saved


def any_change_reopens_certificates_on_contested_working(change):
    with old_bridge(CONTESTED) as bridge:
        assert [shown["number"] for shown in certificates(bridge)] == [1, 1]
        change(bridge)
        for shown in certificates(bridge):
            assert [(item["quantity"], item["query"]["status"]) for item in shown["unsettled"]] == [("deck.k", "awaiting_answers")]


def certificates_on_contested_working_read_as_issued_until_its_query_is_decided():
    with old_bridge(CONTESTED) as bridge:
        issued = certificates(bridge)
        assert [(shown["rests_on"][0]["quantity"], shown["rests_on"][0]["is_working"]) for shown in issued] == [("deck.k", True)] * 2
        query = f"{bridge}/queries/deck.k"
        remark = remark_on(query)
        for team in TEAMS:
            call(team, "POST", f"{query}/answers", {**remark, "backs": team})
            assert certificates(bridge) == issued

        receipt = call("chief", "POST", f"{query}/ruling", {**remark, "adopts": "designer"})
        assert receipt["certificates"] == {"reopened": ["deck", "pier"], "issued": ["deck", "pier"]}
        for shown in certificates(bridge):
            assert (shown["number"], shown["rests_on"][0]["positions"]["ruling"]) == (2, "designer")


# None of these changes has anything to do with the deck or the pier.
for change in [revise_tower, amend_tower, decide_tower]:
    any_change_reopens_an_undermined_certificate(change)
    any_change_reopens_certificates_on_contested_working(change)
for spelling in ["a@b.c", "a%40b.c", "A@B.C"]:
    an_account_with_an_at_sign_can_be_removed_but_not_appointed(spelling)
old_criteria_show_later_fields_as_empty_and_can_be_amended()
a_bad_schedule_stands_until_it_is_mended()
certificates_on_contested_working_read_as_issued_until_its_query_is_decided()
