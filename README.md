# Independent Bridge Design Check

An HTTP service that compares a designer's and a checker's separate calculations, and directs their
discussion to the earliest quantities where they diverge.

## Running it
Build it with `stet build`, and run `tmp/main`. It listens on `HOST` and `PORT` (127.0.0.1:8080), and
keeps its data in the folder `DATA` (data/). If other machines call it, set `HOSTS` to its names.

**Run it only where trusted people can reach it.** Anyone who can reach it may sign up, and appoint any
member to a bridge of their own. Someone with several accounts can fill the server, or keep everyone's
writes waiting behind those to a very large bridge.

```sh
api() { curl -s "127.0.0.1:8080$2" -H "Authorization: Bearer $1" "${@:3}"; echo; }
field() { python3 -c "import json, sys; print(json.load(sys.stdin)['$1'])"; }
join() { curl -s 127.0.0.1:8080/join -d "name=$1&password=a+long+password" | field token; }
chief=$(join cho); designer=$(join dee); checker=$(join chen)

bridge=/bridges/$(api $chief /bridges --json '{"name": "Sound Crossing"}' | field id)
api $chief $bridge/people/dee -X PUT --json '{"role": "designer"}'
api $chief $bridge/people/chen -X PUT --json '{"role": "checker"}'
api $chief $bridge/parts/deck -X PUT --json \
  '{"tolerance_percent": 2, "limits": {"sag": {"at_most": 50, "unit": "mm"}}}'

api $designer $bridge/parts/deck/sheets --json '{"revision": 1, "results": {
  "load": {"value": 100, "unit": "kN/m"},
  "sag": {"value": 49.9, "unit": "mm", "derived_from": ["load"]}}}'
api $checker $bridge/parts/deck/sheets --json '{"revision": 1, "results": {
  "load": {"value": 7.2, "unit": "kip/ft"},
  "sag": {"value": 1.97, "unit": "in", "derived_from": ["load"]}}}'
api $chief $bridge/agenda  # The load comes first, and the sag may follow from it.

api $checker $bridge/parts/deck/sheets --json '{"revision": 2, "results": {
  "load": {"value": 6.85, "unit": "kip/ft"},
  "sag": {"value": 1.96, "unit": "in", "derived_from": ["load"]}}}'
api $chief $bridge/parts/deck/certificate  # It's certified.
```

## Calculations with different names
Independent teams don't share names or working. A part's `schedule` says which quantities both have to
give, and what each team calls them. This goes on from the example above.

```sh
api $chief $bridge/parts/girder -X PUT --json '{"tolerance_percent": 2}'
api $designer $bridge/parts/girder/sheets --json '{"revision": 1, "results": {
  "span": {"value": 40, "unit": "m"},
  "w_dead": {"value": 100, "unit": "kN/m"},
  "M_mid": {"value": 20000, "unit": "kNm", "derived_from": ["span", "w_dead"]},
  "W_el": {"value": 0.1, "unit": "m3"},
  "stress": {"value": 200, "unit": "MPa", "derived_from": ["M_mid", "W_el"]}}}'
api $checker $bridge/parts/girder/sheets --json '{"revision": 1, "results": {
  "L": {"value": 40, "unit": "m"},
  "g_k": {"value": 100, "unit": "kN/m"},
  "M_Ed": {"value": 20000, "unit": "kNm", "derived_from": ["L", "g_k"]},
  "I": {"value": 0.1, "unit": "m4"},
  "y": {"value": 1, "unit": "m"},
  "stress": {"value": 200, "unit": "MPa", "derived_from": ["M_Ed", "I", "y"]}}}'
api $chief $bridge/agenda  # There are nine queries, since only the stress has the same name.

api $chief $bridge/parts/girder -X PUT --json '{"tolerance_percent": 2, "schedule": {
  "span": {"checker": "L"}, "M": {"designer": "M_mid", "checker": "M_Ed"}, "stress": {}}}'
api $chief $bridge/parts/girder/certificate  # It's certified on those three, and five of working.
```

Until both teams have given a scheduled quantity, its query is `revision_needed`.

**Own names.** Here the checker's `L` counts as `span`. A result that isn't listed for its team counts
as its own name, and nothing is renamed twice. Sheets stay in their team's own names, inputs included.
Limits, comparisons, the agenda, queries and certificates use the names that results count as.
Renaming is no revision, and remarks stay under the name that they were made under. A name that's
listed twice for one team gets 400. So does a schedule with a quantity that no result of some team's
could count as, like `b` in `{"a": {"checker": "b"}, "b": {}}`. Any own name gets 409 `not_open` until
both teams have submitted the part. Criteria or a sheet get 422 `name_clash` if two of a team's results
would count as one quantity.

**Working.** In a part with a schedule, a figure is *working* if only one team gave it, it's neither
scheduled nor limited, that team derives another result in the part directly from it, and it isn't
rejected. It raises no query, and no disagreement is said to follow from it, but certificates still
rest on it. It's settled unless it's outdated or undermined. Any other figure that only one team gave
raises a query, since it may be a check that the other forgot.

In a comparison, on a query's page and in `rests_on`, each quantity has `is_working`, and `own_names`
for the teams that gave it under another name, as in `{"checker": "L"}`.

## Negligible differences
The moment at a pinned end may be 0 by hand and 1e-9 kNm from a program, which no sensible percentage
covers. A part's `negligible` says how small a difference isn't worth discussing, for up to 200
quantities.

```sh
api $chief $bridge/parts/beam -X PUT --json '{"tolerance_percent": 2,
  "negligible": {"M_end": {"value": 0.5, "unit": "kNm"}}}'
api $designer $bridge/parts/beam/sheets --json '{"revision": 1, "results": {
  "M_end": {"value": 0, "unit": "kNm"}}}'
api $checker $bridge/parts/beam/sheets --json '{"revision": 1, "results": {
  "M_end": {"value": 1e-9, "unit": "kNm"}}}'
api $chief $bridge/parts/beam/certificate  # It's certified.
```

Two results agree if they differ by no more than their quantity's entry. Otherwise the tolerance
decides. A result that breaks a design limit still raises a query, however close the other is.

An entry goes by the name that results count as, and applies only if both teams gave that quantity in
the entry's dimension. It obliges nobody to give it, and doesn't stop a figure from being working. Its
`value` and `unit` are written as a result's are, and a negative value gets 400. Changing an entry
amends the criteria, which sets the part's answers aside and reopens the certificates that rest on it.
A part with no entries shows `"negligible": {}`.

## Routes
`POST /join` and `POST /login` take a `name` and a `password`, and return a bearer `token`, which
`POST /logout` ends. A new member's name can't have an @. `POST /bridges` takes a `name`, and makes you
that bridge's chief engineer. `GET /bridges` lists yours. The rest are under `/bridges/ID`, and anyone
on the bridge may read.

| Route | Who | What |
|-|-|-|
| `GET` | | Each part's status: `sealed`, `unsettled` or `certified` |
| `GET /people` | | Who is on the bridge |
| `PUT /people/NAME` | chief | Appoints someone. `role` is `designer`, `checker` or `chief` |
| `DELETE /people/NAME` | chief | Removes them |
| `PUT /parts/PART` | chief | Adds a part, or amends its `tolerance_percent`, `limits`, `schedule` and `negligible`. A limit has a `unit`, and `at_least`, `at_most` or both |
| `GET /parts/PART` | | Those criteria. `?revision=1` gets earlier ones |
| `POST /parts/PART/sheets` | team | Replaces all of the team's `results`. `revision` is its next, from 1. An input in another part is written `deck.load` |
| `GET /parts/PART/sheets/TEAM` | | A team's results, if they're yours or both have submitted. It also takes `?revision=` |
| `GET /parts/PART/comparison` | | The results side by side, and where their inputs differ |
| `GET /agenda` | | What isn't settled. Discuss those in `first`, since those in `later` are derived from them |
| `GET /queries/PART.NAME` | | A query, what it may follow from, its `rejected_inputs`, and its discussion |
| `POST /queries/PART.NAME/answers` | team | Takes the query's `version`, a `text`, and the team whose figure it `backs`. Without `backs`, it's a comment |
| `POST /queries/PART.NAME/ruling` | chief | Takes the `version`, a `text`, and the team whose figure it `adopts` |
| `GET /parts/PART/certificate` | | The certificate and the figures that it rests on, or what's holding it up |
| `GET /parts/PART/certificates` | | All that it has had, and what reopened each |

A query's `reason` is `opposite_sides_of_limit`, `beyond_tolerance`, `different_dimensions`,
`designer_only`, `checker_only`, `limit_not_met` (the results agree, and both break it) or `missing`
(it's scheduled or has a limit, and neither team gave it). Its `origin` is `original` or `may_follow`. Its `status`
is `awaiting_answers`, `deadlocked`, `revision_needed` or `settled`.

A team's figure is *rejected* while its query is decided for the other team. Any figure that the team
derived from it, through any chain of its own inputs on open sheets, is *undermined*, and nothing is
settled on that. A quantity's `undermined_for` lists the teams whose figure is, and `rejected_inputs`
lists the rejected quantities that undermine either.

Each figure in a certificate's `rests_on` has `revised_after_opening`: the teams that added, changed or
withdrew it after its own part opened, even if they changed it back. They could have copied it.

A reply that has `next` goes on at `?from=NEXT`. An error is `{"error": CODE, "message": …}`.

A value is a JSON number or a string, and comes back as a string, just as it was written. A unit is
up to four of these, as in `kN*m`, `N/mm2`, `m^-1` or `1/K`:

    1 % microstrain   um mm cm m km in ft yd mi   kg t lbm   s min h day year Hz mph
    N kN MN kgf tf lbf kip   Nmm Nm kNm MNm J kJ   Pa kPa MPa GPa psi ksi psf ksf
    K deltaC deltaF   rad mrad deg

`Nmm`, `Nm`, `kNm` and `MNm` take no power, so write `kN*m2` and not `kNm2`.

## What's proved, and what isn't
The numbers are those of the rules in NOTES.md. The proofs take the store and the other libraries on
trust, and don't show that a request is answered.

**Sealed figures (1).** Proved: only one function can read a saved sheet, and it gives one to someone
outside its team only once both teams have submitted the part. Changing what's in a sealed sheet makes
no difference, for such a person, to asking for a sheet, to the checks on a sheet that they submit, or
to the sheets that are compared. That includes refusals, and no other code may read a sheet
(src/secrecy.stet). Only tested: that routes pass the real caller, and that whole replies give nothing
away. Those tests try every route in two worlds, with one part and with two, except that the checker's
submissions are listed by hand. How long a reply takes isn't checked, and the number of submissions
isn't secret. The proofs also don't stop code from measuring a sealed sheet's size, which only the
allowance does, to charge the member who submits it.

**Verdicts (2, 5).** Proved: every name in an open part that's scheduled, has a limit, or that a result
counts as, is compared. Unless it's working, a quantity raises no query exactly when both teams gave it,
in one dimension, and both figures meet its own limit and are within its own part's tolerance or its own
negligible difference. Writing a result in another unit never changes that. Only tested: reading numbers
and units, the table of units, saving what a request sent, finding every open part, and showing a query
and its reason.

**Negligible differences (12, 13).** Proved: whether a quantity's results agree doesn't depend on any
entry but its own, in its own part. All that adding an entry can do to them is turn `beyond_tolerance`
into agreement, or into `limit_not_met` if both break the limit. Only tested: refusing bad entries, and
saving and showing good ones.

**Names and working (11).** Checked whenever a bridge is compared, as it is before any criteria or sheet
are saved: no two results on a team's sheet for an open part count as one quantity. Given that, it's
proved that each of those results is its team's figure for the quantity that it counts as, and that this
agrees, raises a query or is working. It's also proved that a figure is working only if it meets all of
the conditions above. Only tested: the refusals of a schedule or a clash, and showing `is_working`,
`own_names` and renamed inputs.

**Settling (4, 8).** Proved: a query is settled exactly when both teams back one figure, or a ruling
adopts it, that figure meets its limit and isn't marked as undermined, and both teams gave the quantity
if it's scheduled. Every figure that its team derived from a rejected one is marked. A ruling needs both
teams to have answered and to differ, and is made once. Only tested: that no other figure is marked,
and showing `undermined_for` and `rejected_inputs`.

**Certificates (3, 4, 8, 10).** Proved for every route:
- A certificate is left standing only if all of its part's quantities are settled, and so is all that
  either team's latest sheets derive them from, through any number of figures and parts. None of those
  is sealed or outdated, or has been revised or given new criteria since the certificate's version
  (src/backing.stet and src/support.stet). That includes working, and results under any own name.
- Both teams gave each of those that's scheduled.
- Each of those is settled on a figure that its team derived from nothing rejected, by any chain of
  its own inputs. Where the results agree, that holds for at least one of the two.
- A new sheet marks each figure that it adds, changes or withdraws as revised, and no other. New
  sheets and criteria take the bridge's next version.

Checked on every change, which is refused otherwise: a new certificate's version comes before the
bridge's next, so any later revision is later than it, and the part's previous one has been reopened.
Nothing checks certificates that were saved before these rules, until the bridge's next revision,
amendment or decision.

It's also proved that certificates are updated after each decision on a query. That one is then
issued when it's due, that it names the right revisions, that no others are reopened, and that opening
a part sets answers aside are only tested.

**Revisions after opening (9).** Proved: a team is found to have revised a figure after opening exactly
when its latest sheet marks its own result for it as revised later than both teams' first sheets for the part.
Only tested: that a certificate's reply shows this, for each figure that it rests on.

**People and the record (6, 7).** Proved for every route, and checked on every change too: nobody
changes sides, only a chief engineer appoints people, sets criteria or rules, and each role writes only
its own entries. No criteria, sheet, remark or decision is removed or rewritten, and a certificate can
only be marked as reopened.

**Only tested:** which disagreements are original and what they may follow from, the agenda, keeping
bridges apart, that valid requests are accepted, races, and crashes and disk faults. Generated
histories, with amended criteria, schedules, negligible differences and several inputs to a figure, are
run against a plain model, which checks each query's reason, origin, status and possible causes, own
names and working, what's undermined and by what, the agenda, the certificates and who revised their
figures.

test/largest.py runs the largest bridge, where a request takes up to about half a second, or twice
that if it decides a query, and other writes wait for a write. slow/largest_schedules.py, which is run
by hand, adds the largest schedules, with which a request takes about half as long again.
test/allowance.py checks that a member's allowance stops them before they fill the server's memory.
test/old_data.py opens data from before rules 8 to 13, and checks its certificates, criteria and
accounts, and a schedule that would now be refused.
