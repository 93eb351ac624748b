# Reviews

## 2027-01-09, second review, at 482928d
**Two bugs found.** Both are narrow, and neither issues a certificate wrongly.

### Bugs
1. **A certificate changes after it's issued, and loses a ruling that it was issued on.**
   - Input: tolerances are 2%, `deck` has the schedule `{"M": {}}`, and `pier` has none. In `deck`, both
     teams give `M` 100 kNm, and the designer also gives `k` 0.8. In `pier`, both give `R` 5 kN, and the
     designer derives it from `deck.k`. Each team backs itself on `deck.k`, and the chief rules for the
     designer. `GET /parts/pier/certificate` shows certificate 1, whose `rests_on` has `deck.k` with
     `"is_working": false` and `"positions": {"designer": "designer", "checker": "checker", "ruling": "designer"}`.
     The designer then resubmits `deck`, changing only `M`'s inputs to `["k"]`.
   - Right answer: the pier's certificate 1 reads as it did, or else it's reopened and another follows.
     Rule 7 says that what was ruled or certified is never lost or rewritten.
   - What it did: the receipt reopened only `deck`. The pier still has certificate 1, with the same version
     and time of issue, but `deck.k` now has `"is_working": true` and no `positions`. So a figure that the
     checker contested reads as one that was never queried. Only the query's discussion still has the
     ruling. A query that both teams settled loses its `positions` in the same way.
2. **A chief engineer whose saved account has an @ can't be removed.** Only accounts from before 2c61e7f
   can have one.
   - Input: open test/old_data.tar.gz. `a@b.c` logs in, creates a bridge, and appoints `chief` as a second
     chief engineer. `chief` sends `DELETE /people/a@b.c`, or `a%40b.c`.
   - Right answer: 204, and `a@b.c` loses access. README.md says that a chief removes people, and the only
     exception in NOTES.md is themselves. It says only that such an account can't be appointed.
   - What it did: 404 `not_found`, though `GET /people` lists `a@b.c` as chief. That account could still
     set criteria, and could remove `chief`. A bridge that it had created on an old build was the same.

### What was tried
All of it was on the built server, and it's mostly what the first review left out.
- About 1,400 random histories (60,000 changes), checking that a standing certificate never changes, and
  that the receipts of sheets, answers and rulings name just what was issued and reopened. They found
  only bug 1.
- Data from the builds of 704b98b and 7f59a01, with 80 kills during startup on it, and a repeat across
  the upgrade.
- Paging through 300 certificates and 300 remarks, with forged and borrowed cursors. Odd account names,
  revisions and powers. One idempotency key used by two people, and for two requests.
- A disk that refuses writes, and a data folder that's reached through a link and replaced while in use.
  Writes were refused with 507 or 503, and nothing that had been acknowledged was lost.
- Three writers and four readers at once for 40 s. Logging in and removing people once over the allowance.
- The largest bridge with random inputs, costlier units, and up to 80,000 quantities. The slowest request
  took 1.1 s alone, and 8 s among 24 at once.

### For the owner to decide
These are gaps that NOTES.md names, besides the eight below. I reproduced each. The worst is first.

1. **A chief can read a sealed sheet and leave no trace on the bridge.** They appoint a second account of
   their own as a designer, read the sheet, and remove the account. `GET /people` is then as it was, and
   a checker who is told the figure is certified as blind. Appointing a checker as a designer by mistake
   exposes the sheet too, and that account can then never check the bridge. Should the bridge show
   everyone who was ever appointed, by whom and when?
2. **Leaving out an input gets round a rejection.** The designer gives `load` 10 kN, and `sag` 40 mm from
   it. The checker gives 12 kN, and 48 mm from it. The chief rules for the checker's `load`. The designer
   resubmits the same 40 mm with no inputs, both teams back it, and the part is certified. If the designer
   never listed the input, no revision is needed. Should it count that the other team lists it?
3. **A team can undo a ruling against it, and then block the part for good.** The chief rules against the
   designer's `k` 0.8, which certifies the part. The designer resubmits it as 0.80, which reopens it, and
   says nothing more. A new ruling gets 409 `not_deadlocked`. Should a chief be able to rule on a silent
   team, or a ruling outlast a revision to the same amount?
4. **Old certificates that are known to be unsound show no warning.** In test/old_data.tar.gz, the deck
   is `certified` while the agenda has `deck.sag` as `revision_needed`, and a finished bridge may never
   get the change that reopens it. A part that 704b98b certified on 5 MNm2 and 5,000,000 kNm2 stays
   certified too. Should these be reopened or flagged at startup?

## 2027-01-09, at c0deb39
**No bug found.**

### What was tried
All of it was on the built server.
- About 1,700 random histories (119,000 changes, 230 restarts) against a separate model of README.md and
  NOTES.md. They mixed units, limits, schedules, negligible differences, inputs across parts, answers
  and rulings. Every refusal, agenda, possible cause and certificate that was compared matched.
- Odd numbers, units, names, URLs and JSON, including huge exponents, repeated keys and misspelt fields.
- A stranger on each of a bridge's routes, a repeat by idempotency key, eight colleagues sending one
  revision at once, and two chief engineers removing each other at once.
- Killing it in the middle of writes, which lost nothing that it had acknowledged. With a journal that
  was cut short, damaged or in use, it refused to start, and said why.
- The README's examples, a cycle of 20,000 quantities, and slow/largest_schedules.py, whose slowest
  request took 0.9 s.

### For the owner to decide
Each of these follows the written rules, but could hurt a user. The worst is first. Tolerances are 2%.

1. **A figure that was ruled against can be certified as working.** The designer gives `k` 0.8, and `M`
   100 kNm from it. The checker gives only `M` 100 kNm. They deadlock on `k`, and the chief rules for the
   checker, so `k` is `revision_needed`. Setting the schedule `{"M": {}}` then certifies the part on the
   same `k`. Where there's already a schedule, so does adding an unrelated `negligible` entry, or the
   designer resubmitting `k` as 0.80. Each sets the ruling aside, but the query doesn't come back, the
   checker can't comment on working, and the certificate doesn't mention the ruling. Should a figure
   that was once rejected go on raising a query?
2. **One team can end a query alone, by making the figure working.** With the schedule `{"M": {}}`, the
   teams deadlock on the designer's `buckling`. The designer lists it as an input of `M`, and the part is
   certified with no ruling. Likewise, if they give `k` as 0.8 and 1, and agree on `M` from it, the checker
   can certify the part by renaming its `k` to `k2`. The certificate shows only that the team revised
   figures after opening. Should a query that has answers have to be decided?
3. **An amendment can drop a limit by accident, and certify at once.** Both teams give `sag` 60 mm, and
   one chief sets a limit of 50 mm. Another sends just `tolerance_percent` and a `negligible` entry. That
   replaces all of the criteria, so the part is certified, and the reply doesn't say so. Should criteria
   take a `revision`, as sheets do?
4. **A cycle can make a disagreement look original.** The designer goes from `w` to `M` to `h`, and the
   checker from `h` to `w` to `M`, as in an iterative design. They differ on `w` and `M`. Both derived `M`
   from `w`, yet `M` is `original` and in `first`, since all three count as equally early. Should an
   input that both teams list still come first?
5. **An own name takes a result away from its limit.** `sag` is limited to 50 mm. The designer gives `sag`
   and `defl` as 49.9 mm, and the checker `sag` as 50.1 mm. With `{"defl": {"checker": "sag"}}`, the query
   turns from `opposite_sides_of_limit` to `designer_only`, and backing the designer certifies the part.
   If both teams' `sag` is renamed, the limit is `missing`, and no sheet can mend that. Should a schedule
   be refused if it lists a limited name for another quantity?
6. **A disagreement that both teams withdraw leaves no mark on the certificate.** They agree on `M`, and
   give `V` as 10 and 20 kN. Once both drop `V`, the part is certified, and `revised_after_opening` names
   nobody. Only a schedule or a limit prevents it. Should a certificate list what was withdrawn?
7. **A token sheet opens a part, even one with a schedule.** The checker submits one unrelated figure,
   reads the designer's `M`, and copies it. The part is certified, and does name the checker in
   `revised_after_opening`. Should a first sheet have to give what's scheduled?
8. **A chief who has used up their allowance can't appoint a successor.** After 367 very large
   amendments, appointing another chief got 409 `over_allowance`. A bridge with no other chief then has
   nobody to rule or amend, for good. Should appointing a chief be exempt?
