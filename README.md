# Independent Bridge Design Check

A long bridge is calculated twice, by a designer and a checker who work independently. This HTTP service
compares the two calculations, directs the teams' discussion to the earliest quantities where they
diverge, and certifies each part of the bridge once the figures that support it are settled.

## How a check goes
1. A chief engineer creates a bridge, appoints the teams, and adds its *parts*, such as the deck. A part's
   *criteria* give the tolerance for its results, and any design limits.
2. Each team submits a *sheet* for the part. It has the team's results, or *figures*, each with a name, a
   value, a unit and the inputs that it was derived from. Figures of the same name are for one *quantity*.
3. The part is *sealed* until both teams have submitted it, so nobody outside a team can see its figures.
   From then on the part is *open*, and everyone on the bridge can see both sheets.
4. The service converts the units and compares the figures. A quantity raises a *query* if its figures
   differ by more than the tolerance, if either breaks a limit, or if only one team gave it. The *agenda*
   puts first the queries that the others may follow from.
5. Each team *answers* a query by backing one team's figure. If they back different figures, the query is
   *deadlocked*, and a chief engineer makes a *ruling* that adopts one. A query is *decided* once both
   teams back the same figure or there's a ruling. A team may also revise its sheet at any time.
6. A quantity is *settled* if its figures agree, or if its query is decided for a figure that meets its
   limit. A part gets a *certificate* as soon as all of its quantities are settled, along with all that
   they're derived from. Revising any of them *reopens* the certificate.

## Running it
Build it with `stet build`, and run `tmp/main`. It listens on `HOST` and `PORT` (127.0.0.1:8080), and
keeps its data in the folder `DATA` (data/). If other machines call it, set `HOSTS` to its names.

**Run it only where trusted people can reach it.** Anyone who can reach it may sign up, and appoint any
member to a bridge of their own. Someone with several accounts can fill the server, or keep everyone's
writes waiting behind those to a very large bridge.

The examples run in bash, one after another, against a new server. A comment at the end of a line shows
what it prints. First, three people sign up, and the chief engineer sets up a bridge with one part.

```sh
api() { curl -s "127.0.0.1:8080$2" -H "Authorization: Bearer $1" "${@:3}"; echo; }
field() { python3 -c "import json, sys
value = json.load(sys.stdin)
for key in '$1'.split('.'): value = value[int(key) if key.isdigit() else key]
print(value)"; }
join() { curl -s 127.0.0.1:8080/join -d "name=$1&password=a+long+password" | field token; }
chief=$(join cho); designer=$(join dee); checker=$(join chen)

bridge=/bridges/$(api $chief /bridges --json '{"name": "Sound Crossing"}' | field id)
api $chief $bridge/people/dee -X PUT --json '{"role": "designer"}'
api $chief $bridge/people/chen -X PUT --json '{"role": "checker"}'
api $chief $bridge/parts/deck -X PUT --json \
  '{"tolerance_percent": 2, "limits": {"sag": {"at_most": 50, "unit": "mm"}}}'
```

Each team submits a sheet in its own units. The loads are 5% apart. The sags are close, but the checker's
is just over the limit. Both raise a query, and the load comes first, since the sag is derived from it.

```sh
api $designer $bridge/parts/deck/sheets --json '{"revision": 1, "results": {
  "load": {"value": 100, "unit": "kN/m"},
  "sag": {"value": 49.9, "unit": "mm", "derived_from": ["load"]}}}'
api $checker $bridge/parts/deck/sheets --json '{"revision": 1, "results": {
  "load": {"value": 7.2, "unit": "kip/ft"},
  "sag": {"value": 1.97, "unit": "in", "derived_from": ["load"]}}}'
api $chief $bridge/agenda | field first.0.quantity  # deck.load
api $chief $bridge/agenda | field later.0.query.reason  # opposite_sides_of_limit
```

Each team stands by its own load, so the chief engineer rules. An answer or a ruling names the query's
`version`, so that nobody approves figures that have changed since they looked.

```sh
load=$bridge/queries/deck.load
version=$(api $chief $load | field current.query.version)
api $designer $load/answers --json '{"version": '$version', "backs": "designer",
  "text": "The surfacing is 80 mm thick."}' | field status  # awaiting_answers
api $checker $load/answers --json '{"version": '$version', "backs": "checker",
  "text": "We allowed for 120 mm."}' | field status  # deadlocked
api $chief $load/ruling --json '{"version": '$version', "adopts": "designer",
  "text": "The contract says 80 mm."}' | field status  # settled
```

The teams then both back the designer's sag, which settles the last query and certifies the deck.

```sh
sag=$bridge/queries/deck.sag
version=$(api $chief $sag | field current.query.version)
answer='{"version": '$version', "backs": "designer", "text": "It follows from the load."}'
api $designer $sag/answers --json "$answer" | field status  # awaiting_answers
api $checker $sag/answers --json "$answer" | field status  # settled
api $chief $bridge/parts/deck/certificate | field status  # certified
api $chief $bridge/parts/deck/certificate | field rests_on.0.positions.ruling  # designer
```

## What unsettles a figure
A team's figure is *rejected* while its query is decided for the other team. Any figure that the team
derived from it, through any chain of its own inputs on open sheets, is *undermined*, and nothing is
settled on that. In the example, the ruling rejected the checker's load, and so undermined its sag.

When a team revises a figure, those in its other parts that are derived directly from it are *outdated*.
They're unsettled until the team submits those parts again, even unchanged.

Answers and rulings, and so rejections, last only until the quantity or something that it's derived from
is revised or given new criteria. After that, a figure that was ruled against may be certified, if its
query is decided for it, the two results now agree, or it's working (see below) under a new name.

## Calculations with different names
Independent teams don't share names or intermediate steps. A part's `schedule` says which quantities both
have to give, and what each team calls them.

```sh
api $chief $bridge/parts/girder -X PUT --json '{"tolerance_percent": 2}'
api $designer $bridge/parts/girder/sheets --json '{"revision": 1, "results": {
  "span": {"value": 40, "unit": "m"},
  "w_dead": {"value": 100, "unit": "kN/m"},
  "M_mid": {"value": 20000, "unit": "kNm", "derived_from": ["span", "w_dead"]},
  "W_el": {"value": 0.1, "unit": "m3"},
  "stress": {"value": 200, "unit": "MPa", "derived_from": ["M_mid", "W_el"]}}}'
api $checker $bridge/parts/girder/sheets --json '{"revision": 1, "results": {
  "L": {"value": 40, "unit": "m"},
  "g_k": {"value": 100, "unit": "kN/m"},
  "M_Ed": {"value": 20000, "unit": "kNm", "derived_from": ["L", "g_k"]},
  "I": {"value": 0.1, "unit": "m4"},
  "y": {"value": 1, "unit": "m"},
  "stress": {"value": 200, "unit": "MPa", "derived_from": ["M_Ed", "I", "y"]}}}'
api $chief $bridge/parts/girder/certificate | field status  # unsettled
```

That raises nine queries, since only the stress has the same name on both sheets. With a schedule, the
girder is certified on three quantities, and the other five figures are working.

```sh
api $chief $bridge/parts/girder -X PUT --json '{"tolerance_percent": 2, "schedule": {
  "span": {"checker": "L"}, "M": {"designer": "M_mid", "checker": "M_Ed"}, "stress": {}}}'
api $chief $bridge/parts/girder/certificate | field status  # certified
```

Until both teams have given a scheduled quantity, its query is `revision_needed`.

**Own names.** Here the checker's `L` counts as `span`. A result that isn't listed for its team counts
as its own name, and nothing is renamed twice. Sheets stay in their team's own names, inputs included.
Limits, comparisons, the agenda, queries and certificates use the names that results count as.
Renaming is no revision, and remarks stay under the name that they were made under. A name that's
listed twice for one team gets 400. So does a schedule with a quantity that no result of some team's
could count as, like `b` in `{"a": {"checker": "b"}, "b": {}}`. Any own name gets 409 `not_open` until
both teams have submitted the part. Criteria or a sheet get 422 `name_clash` if two of a team's results
would count as one quantity.

**Working.** In a part with a schedule, a figure is *working* if only one team gave it, it's neither
scheduled nor limited, that team derives another result in the part directly from it, and it isn't
contested. It raises no query, and no disagreement is said to follow from it, but certificates still
rest on it. It's settled unless it's outdated or undermined. Any other figure that only one team gave
raises a query, since it may be a check that the other forgot.

**Contested figures.** A team's figure is *contested* once an answer or a ruling on its quantity backs the
other team, until that query is next decided for this team. That outlasts changed answers, revisions,
withdrawals and amendments. Comments don't count. A contested figure is never working, so it raises its
query as any other does, but it undermines nothing. This goes by the quantity's name, so a figure under
a new name starts afresh. So does one that was contested under a scheduled name, if an amendment returns
it to its own.

In a comparison, on a query's page and in `rests_on`, each quantity has `is_working`, and `own_names`
for the teams that gave it under another name, as in `{"checker": "L"}`.

## Negligible differences
The moment at a pinned end may be 0 by hand and 1e-9 kNm from a program, which no sensible percentage
covers. A part's `negligible` says how small a difference isn't worth discussing, for up to 200
quantities.

```sh
api $chief $bridge/parts/beam -X PUT --json '{"tolerance_percent": 2,
  "negligible": {"M_end": {"value": 0.5, "unit": "kNm"}}}'
api $designer $bridge/parts/beam/sheets --json '{"revision": 1, "results": {
  "M_end": {"value": 0, "unit": "kNm"}}}'
api $checker $bridge/parts/beam/sheets --json '{"revision": 1, "results": {
  "M_end": {"value": 1e-9, "unit": "kNm"}}}'
api $chief $bridge/parts/beam/certificate | field status  # certified
```

Two results agree if they differ by no more than their quantity's entry. Otherwise the tolerance
decides. A result that breaks a design limit still raises a query, however close the other is.

An entry goes by the name that results count as, and applies only if both teams gave that quantity in
the entry's dimension. It obliges nobody to give it, and doesn't stop a figure from being working. Its
`value` and `unit` are written as a result's are, and a negative value gets 400. Changing an entry
amends the criteria, which sets the part's answers aside and reopens the certificates that rest on it.
A part with no entries shows `"negligible": {}`.

## Routes
`POST /join` and `POST /login` take a `name` and a `password`, and return a bearer `token`, which
`POST /logout` ends. A new member's name can't have an @. `POST /bridges` takes a `name`, and makes you
that bridge's chief engineer. `GET /bridges` lists yours. The rest are under `/bridges/ID`, and anyone
on the bridge may read.

| Route | Who | What |
|-|-|-|
| `GET` | | Each part's status: `sealed`, `unsettled` or `certified` |
| `GET /people` | | Who is on the bridge |
| `PUT /people/NAME` | chief | Appoints someone. `role` is `designer`, `checker` or `chief` |
| `DELETE /people/NAME` | chief | Removes them |
| `PUT /parts/PART` | chief | Adds a part, or amends its `tolerance_percent`, `limits`, `schedule` and `negligible`. A limit has a `unit`, and `at_least`, `at_most` or both |
| `GET /parts/PART` | | Those criteria. `?revision=1` gets earlier ones |
| `POST /parts/PART/sheets` | team | Replaces all of the team's `results`. `revision` is its next, from 1. An input in another part is written `deck.load` |
| `GET /parts/PART/sheets/TEAM` | | A team's results, if they're yours or both have submitted. It also takes `?revision=` |
| `GET /parts/PART/comparison` | | The results side by side, and where their inputs differ |
| `GET /agenda` | | What isn't settled. Discuss those in `first`, since those in `later` are derived from them |
| `GET /queries/PART.NAME` | | A query, what it may follow from, its `rejected_inputs`, and its discussion |
| `POST /queries/PART.NAME/answers` | team | Takes the query's `version`, a `text`, and the team whose figure it `backs`. Without `backs`, it's a comment |
| `POST /queries/PART.NAME/ruling` | chief | Takes the `version`, a `text`, and the team whose figure it `adopts` |
| `GET /parts/PART/certificate` | | The certificate and the figures that it rests on, or what's holding it up |
| `GET /parts/PART/certificates` | | All that it has had, and what reopened each |

An amendment replaces all of a part's criteria. If it leaves out `limits` when the part has some, or
`schedule` when it has one, it gets 409 `would_drop`, after any other refusal. The error's `field` is the
first of those, and its message names each. Send `{}` to remove them on purpose. Leaving out `negligible`
removes its entries.

A query's `reason` is `opposite_sides_of_limit`, `beyond_tolerance`, `different_dimensions`,
`designer_only`, `checker_only`, `limit_not_met` (the results agree, and both break it) or `missing`
(it's scheduled or has a limit, and neither team gave it). Its `origin` is `may_follow` if an earlier
disagreement or a sealed figure could explain it, and otherwise `original`. Its `status` is
`awaiting_answers`, `deadlocked`, `settled`, or `revision_needed` if no answer or ruling can settle it now.
Its `positions` say whom each team backs, and whose figure any ruling adopts.

A quantity's `outdated_for` and `undermined_for` list the teams whose figure is outdated or undermined, and
`rejected_inputs` lists the rejected quantities that undermine either.

Each figure in a certificate's `rests_on` has `revised_after_opening`: the teams that added, changed or
withdrew it after its own part opened, even if they changed it back. They could have copied it. A figure
whose query was decided has its `positions` there, and `is_working` is false, even if the comparison shows
it as working. Inputs come first, and figures that are equally far along are in order of name.

A reply that has `next` goes on at `?from=NEXT`, and `?limit=` sets a page's size, from 1 to 200.
An error is `{"error": CODE, "message": …}`.

A value is a JSON number or a string, and comes back as a string, just as it was written. A unit is
up to four of these, as in `kN*m`, `N/mm2`, `m^-1` or `1/K`:

    1 % microstrain   um mm cm m km in ft yd mi   kg t lbm   s min h day year Hz mph
    N kN MN kgf tf lbf kip   Nmm Nm kNm MNm J kJ   Pa kPa MPa GPa psi ksi psf ksf
    K deltaC deltaF   rad mrad deg

`Nmm`, `Nm`, `kNm` and `MNm` take no power, so write `kN*m2` and not `kNm2`.

## Limits that a chief engineer should know
- **A chief engineer can read a sealed sheet unnoticed,** by appointing a second account of their own to a
  team and then removing it. Appointing someone to the wrong team exposes its sheets too, and that account
  can never join the other.
- **Any sheet opens a part,** even one with a single token figure, and its team can then copy the other's.
  The certificate names that team in `revised_after_opening`.
- **Only the inputs that a team lists can undermine its figure.** If it leaves out one that was rejected,
  the same figure can be certified.
- **A team can undo a ruling and then block the part.** Even rewriting 0.8 as 0.80 sets the ruling aside,
  and a team that then stays silent can't be ruled against.
- **A contested figure can be renamed.** If `k` becomes `k2`, it can be certified as working, and the
  certificate shows only that `k2` was revised after opening.
- **A disagreement that both teams withdraw leaves no mark on the certificate.** Only a schedule or a limit
  makes them give a quantity.
- **An own name can take a result away from its limit.** With `{"defl": {"checker": "sag"}}`, a limit on
  `sag` no longer applies to the checker's `sag`, so the part can be certified though that breaks it.
- **A disagreement in a cycle can look original.** Quantities that the teams derive from each other, as in
  an iterative design, count as equally early.
- **An unsound certificate from an earlier build shows no warning.** One that breaks rule 8 in NOTES.md
  stands until its bridge's next sheet, amendment or decision. One on a unit such as `kNm2`, which is now
  refused, may be wrong until its team revises that figure.
- **A chief engineer who has used up their allowance can't appoint a successor,** or rule or amend. Each
  member may store 200 MB for life, so appoint a second chief engineer early.

## What's proved, and what's only tested
The numbers are those of the rules in NOTES.md. The proofs take the store and the other libraries on
trust, and don't show that a request is answered. They're about what's saved and what's worked out from
it. So for every rule, it's only tested that a request's numbers, units, inputs and answers are read
and saved as they were sent, and that replies show what was worked out.

A certificate *rests on* its part's quantities, and on all that either team derives them from, through any
number of figures and parts. One that was saved before rules 3, 4 and 8 were enforced isn't checked until
its bridge's next sheet, amendment or decision.

**1. Sealed figures**
- *Proved:* Nobody outside a team can read its sheet until both teams have submitted the part. Until then,
  what's in it makes no difference to any comparison, or to what outsiders get when they ask for a sheet or
  have one of their own checked.
- *Only tested:* Each route passes on the real caller, and nothing else in a reply gives a sealed figure away.
- *Not checked:* A reply's timing could give something away, and nothing stops code from measuring a sealed
  sheet's size, which only the allowance does. The number of submissions isn't secret, and nor is the name
  of a sealed figure that an open part lists as an input.

**2. Limits and queries**
- *Proved:* In an open part, every quantity that's given, scheduled or limited is compared. Two results
  agree exactly when they have one dimension, both meet any limit on that quantity, and they're within the
  part's tolerance or the quantity's negligible difference. Anything else raises a query, unless it's working.
- *Only tested:* Every open part is found, and each query is given the right `reason`.

**3. Revisions reopen certificates**
- *Proved:* No route leaves a certificate standing if a quantity that it rests on has been revised, under
  any name, or given new criteria since the certificate's version. A sheet marks just the figures that it
  adds, changes or withdraws as revised, and new sheets and criteria take the bridge's next version.
- *Checked on every change:* No certificate is issued for a version that's still to come, or while its part
  has one standing.
- *Only tested:* A certificate names the right revisions, and isn't reopened needlessly.

**4. Only settled figures are certified**
- *Proved:* No route leaves a certificate standing unless each quantity that it rests on agrees, has a
  settled query, or is working, which the other team hasn't checked. None of them is sealed or outdated, and
  both teams gave those that are scheduled. Certificates are updated after each decision on a query.
- *Proved:* A query is settled exactly when both teams back one figure or a ruling adopts it, and that
  figure meets its limit and isn't marked as undermined. If the quantity is scheduled, both teams also have
  to have given it.
- *Only tested:* A certificate is issued when it's due. An answer or a ruling on an old version is refused,
  and opening a part sets answers aside.

**5. Units**
- *Proved:* Writing the same amount in another unit never changes whether two results agree.
- *Only tested:* Each unit has the right size.

**6. Nobody acts for two sides**
- *Proved, and checked on every change:* No account changes sides. Only a chief engineer appoints people,
  sets criteria or rules, and each team gives only its own sheets and answers. A ruling needs both teams to
  have answered and to differ.

**7. The record is kept**
- *Proved, and checked on every change:* No criteria, sheet, remark or decision is removed or rewritten, and
  a certificate can only be marked as reopened.
- *Only tested:* A standing certificate's `rests_on`, which is worked out on each request, stays the same
  byte for byte. The record survives crashes and disk faults.

**8. Rejected and contested figures**
- *Proved:* Every figure that its team derived from a rejected one, through open parts, is marked as
  undermined. No route leaves a certificate standing unless each quantity that it rests on is settled on a
  figure that its team derived from nothing rejected. Where the results agree, that holds for at least one
  of the two.
- *Proved:* No route issues a certificate that rests on a figure as working if a saved answer or ruling on
  that quantity backs the other team, and no query on it has since been decided for the figure's team.
- *Only tested:* No other figure is marked as undermined. If a rejected figure would otherwise be working,
  the proof covers the comparison, and it's only tested that this holds the certificate back. A certificate
  that an earlier build issued on contested working is reopened.

**9. Revisions after opening**
- *Proved:* A team counts as having revised a figure after opening exactly when it last added, changed or
  withdrew its own result for it later than both teams' first sheets for the part. This covers only the
  quantities that are still in the comparison.

**10. No name hides a result**
- *Proved:* Each result in an open part is its team's figure for the quantity that it counts as, and that
  quantity agrees, raises a query or is working. A figure is working only if it meets all of the conditions
  under "Working" above.
- *Checked before any criteria or sheet are saved:* A team's results count as different quantities, which
  that proof needs.
- *Only tested:* A bad schedule or a clash gets the right refusal.

**11. Negligible differences**
- *Proved:* Whether two results agree depends on no entry but their own, in their own part, and adding an
  entry never makes results that agreed disagree.
- *Only tested:* Bad entries are refused.

**12. Amendments**
- *Proved:* The criteria that are worked out from a request have the limits and the schedule that it gives,
  or else those that the part had.
- *Only tested:* The route saves just those, and refuses the right amendments.

**The rest is only tested.** That includes which disagreements are original and what they may follow from,
the agenda, keeping bridges apart, accepting valid requests, and races. Random histories of sheets,
amendments, answers and rulings are run against a plain model, which checks the queries, own names and
working, what's contested or undermined, the agenda and the certificates.

`stet prove --thorough` checks the proofs, and `stet test --thorough --scripts` runs the tests and these
scripts:
- test/largest.py runs the largest bridge. A request takes up to about half a second there, or twice that if
  it decides a query, and other writes wait for a write. slow/largest_schedules.py, which is run by hand,
  adds the largest schedules, with which a request takes about half as long again.
- test/allowance.py checks that a member's allowance stops them before they fill the server's memory.
- test/old_data.py opens data that earlier builds saved, and checks its certificates, criteria and accounts.
- test/readme.py runs the examples on this page.
