# Independent Bridge Design Check

An HTTP service that compares a designer's and a checker's separate calculations, and directs their
discussion to the earliest quantities where they diverge.

## Running it
Build it with `stet build`, and run `tmp/main`. It listens on `HOST` and `PORT` (127.0.0.1:8080), and
keeps its data in the folder `DATA` (data/). If other machines call it, set `HOSTS` to its names.

```sh
api() { curl -s "127.0.0.1:8080$2" -H "Authorization: Bearer $1" "${@:3}"; echo; }
field() { python3 -c "import json, sys; print(json.load(sys.stdin)['$1'])"; }
join() { curl -s 127.0.0.1:8080/join -d "name=$1&password=a+long+password" | field token; }
chief=$(join cho); designer=$(join dee); checker=$(join chen)

bridge=/bridges/$(api $chief /bridges --json '{"name": "Sound Crossing"}' | field id)
api $chief $bridge/people/dee -X PUT --json '{"role": "designer"}'
api $chief $bridge/people/chen -X PUT --json '{"role": "checker"}'
api $chief $bridge/parts/deck -X PUT --json \
  '{"tolerance_percent": 2, "limits": {"sag": {"at_most": 50, "unit": "mm"}}}'

api $designer $bridge/parts/deck/sheets --json '{"revision": 1, "results": {
  "load": {"value": 100, "unit": "kN/m"},
  "sag": {"value": 49.9, "unit": "mm", "derived_from": ["load"]}}}'
api $checker $bridge/parts/deck/sheets --json '{"revision": 1, "results": {
  "load": {"value": 7.2, "unit": "kip/ft"},
  "sag": {"value": 1.97, "unit": "in", "derived_from": ["load"]}}}'
api $chief $bridge/agenda  # The load comes first, and the sag may follow from it.

api $checker $bridge/parts/deck/sheets --json '{"revision": 2, "results": {
  "load": {"value": 6.85, "unit": "kip/ft"},
  "sag": {"value": 1.96, "unit": "in", "derived_from": ["load"]}}}'
api $chief $bridge/parts/deck/certificate  # It's certified.
```

## Routes
`POST /join` and `POST /login` take a `name` and a `password`, and return a bearer `token`, which
`POST /logout` ends. `POST /bridges` takes a `name`, and makes you that bridge's chief engineer.
`GET /bridges` lists yours. The rest are under `/bridges/ID`, and anyone on the bridge may read.

| Route | Who | What |
|-|-|-|
| `GET` | | Each part's status: `sealed`, `unsettled` or `certified` |
| `GET /people` | | Who is on the bridge |
| `PUT /people/NAME` | chief | Appoints someone. `role` is `designer`, `checker` or `chief` |
| `DELETE /people/NAME` | chief | Removes them |
| `PUT /parts/PART` | chief | Adds a part, or amends its `tolerance_percent` and `limits`. A limit has a `unit`, and `at_least`, `at_most` or both |
| `GET /parts/PART` | | Those criteria. `?revision=1` gets earlier ones |
| `POST /parts/PART/sheets` | team | Replaces all of the team's `results`. `revision` is its next, from 1. An input in another part is written `deck.load` |
| `GET /parts/PART/sheets/TEAM` | | A team's results, if they're yours or both have submitted. It also takes `?revision=` |
| `GET /parts/PART/comparison` | | The results side by side, and where their inputs differ |
| `GET /agenda` | | What isn't settled. Discuss those in `first`, since those in `later` are derived from them |
| `GET /queries/PART.NAME` | | A query, what it may follow from, and its discussion |
| `POST /queries/PART.NAME/answers` | team | Takes the query's `version`, a `text`, and the team whose figure it `backs`. Without `backs`, it's a comment |
| `POST /queries/PART.NAME/ruling` | chief | Takes the `version`, a `text`, and the team whose figure it `adopts` |
| `GET /parts/PART/certificate` | | The certificate and the figures that it rests on, or what's holding it up |
| `GET /parts/PART/certificates` | | All that it has had, and what reopened each |

A query's `reason` is `opposite_sides_of_limit`, `beyond_tolerance`, `different_dimensions`,
`designer_only`, `checker_only`, `limit_not_met` (the results agree, and both break it) or `missing`
(it has a limit, and neither team gave it). Its `origin` is `original` or `may_follow`. Its `status`
is `awaiting_answers`, `deadlocked`, `revision_needed` or `settled`.

A reply that has `next` goes on at `?from=NEXT`. An error is `{"error": CODE, "message": …}`.

A value is a JSON number or a string, and comes back as a string, just as it was written. A unit is
up to four of these, as in `kN*m`, `N/mm2`, `m^-1` or `1/K`:

    1 % microstrain   um mm cm m km in ft yd mi   kg t lbm   s min h day year Hz mph
    N kN MN kgf tf lbf kip   Nmm Nm kNm MNm J kJ   Pa kPa MPa GPa psi ksi psf ksf
    K deltaC deltaF   rad mrad deg

## What's proved, and what isn't
Proved:
- A saved sheet can be read through only one function, and that gives it to someone outside its team
  only once both teams have submitted the part. That the routes pass it the real caller, and that
  nothing leaks by a refusal, is only tested.
- Of two results in SI units, if one meets a limit and the other doesn't, they raise a query. A pair
  raises none exactly when both were given, have one dimension, meet the limit and are within
  tolerance. Reading numbers, converting units and finding a quantity's limit are only tested.
- A query is settled exactly when both teams back one figure, or a ruling adopts it, and that figure
  is listed as sound. Listing those that meet their limit is only tested. A ruling needs both teams
  to have answered and to differ, and is made once.
- A new sheet marks each figure that it adds, changes or withdraws as revised, and no other.
- If a part is cleared for a certificate, every quantity that leads to it in the dependency graph is
  settled, and was last changed no later than the cleared version. Building that graph, clearing a
  part when it's due, and issuing and reopening certificates to match are only tested.

Checked on every change, which is refused otherwise: nobody changes sides, each role writes only its
own entries, and no criteria, sheet, remark or decision is rewritten. A certificate can only be
marked as reopened.

Only tested: which disagreements are original, the agenda, keeping bridges apart, races, and crashes
and disk faults. Generated histories are run against a plain model. test/largest.py runs the largest
bridge, where a request takes up to about half a second, and other writes wait for a write.
