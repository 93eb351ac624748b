# Reviews

## 2027-01-09, at c0deb39
**No bug found.**

### What was tried
All of it was on the built server.
- About 1,700 random histories (119,000 changes, 230 restarts) against a separate model of README.md and
  NOTES.md. They mixed units, limits, schedules, negligible differences, inputs across parts, answers
  and rulings. Every refusal, agenda, possible cause and certificate that was compared matched.
- Odd numbers, units, names, URLs and JSON, including huge exponents, repeated keys and misspelt fields.
- A stranger on each of a bridge's routes, a repeat by idempotency key, eight colleagues sending one
  revision at once, and two chief engineers removing each other at once.
- Killing it in the middle of writes, which lost nothing that it had acknowledged. With a journal that
  was cut short, damaged or in use, it refused to start, and said why.
- The README's examples, a cycle of 20,000 quantities, and slow/largest_schedules.py, whose slowest
  request took 0.9 s.

### For the owner to decide
Each of these follows the written rules, but could hurt a user. The worst is first. Tolerances are 2%.

1. **A figure that was ruled against can be certified as working.** The designer gives `k` 0.8, and `M`
   100 kNm from it. The checker gives only `M` 100 kNm. They deadlock on `k`, and the chief rules for the
   checker, so `k` is `revision_needed`. Setting the schedule `{"M": {}}` then certifies the part on the
   same `k`. Where there's already a schedule, so does adding an unrelated `negligible` entry, or the
   designer resubmitting `k` as 0.80. Each sets the ruling aside, but the query doesn't come back, the
   checker can't comment on working, and the certificate doesn't mention the ruling. Should a figure
   that was once rejected go on raising a query?
2. **One team can end a query alone, by making the figure working.** With the schedule `{"M": {}}`, the
   teams deadlock on the designer's `buckling`. The designer lists it as an input of `M`, and the part is
   certified with no ruling. Likewise, if they give `k` as 0.8 and 1, and agree on `M` from it, the checker
   can certify the part by renaming its `k` to `k2`. The certificate shows only that the team revised
   figures after opening. Should a query that has answers have to be decided?
3. **An amendment can drop a limit by accident, and certify at once.** Both teams give `sag` 60 mm, and
   one chief sets a limit of 50 mm. Another sends just `tolerance_percent` and a `negligible` entry. That
   replaces all of the criteria, so the part is certified, and the reply doesn't say so. Should criteria
   take a `revision`, as sheets do?
4. **A cycle can make a disagreement look original.** The designer goes from `w` to `M` to `h`, and the
   checker from `h` to `w` to `M`, as in an iterative design. They differ on `w` and `M`. Both derived `M`
   from `w`, yet `M` is `original` and in `first`, since all three count as equally early. Should an
   input that both teams list still come first?
5. **An own name takes a result away from its limit.** `sag` is limited to 50 mm. The designer gives `sag`
   and `defl` as 49.9 mm, and the checker `sag` as 50.1 mm. With `{"defl": {"checker": "sag"}}`, the query
   turns from `opposite_sides_of_limit` to `designer_only`, and backing the designer certifies the part.
   If both teams' `sag` is renamed, the limit is `missing`, and no sheet can mend that. Should a schedule
   be refused if it lists a limited name for another quantity?
6. **A disagreement that both teams withdraw leaves no mark on the certificate.** They agree on `M`, and
   give `V` as 10 and 20 kN. Once both drop `V`, the part is certified, and `revised_after_opening` names
   nobody. Only a schedule or a limit prevents it. Should a certificate list what was withdrawn?
7. **A token sheet opens a part, even one with a schedule.** The checker submits one unrelated figure,
   reads the designer's `M`, and copies it. The part is certified, and does name the checker in
   `revised_after_opening`. Should a first sheet have to give what's scheduled?
8. **A chief who has used up their allowance can't appoint a successor.** After 367 very large
   amendments, appointing another chief got 409 `over_allowance`. A bridge with no other chief then has
   nobody to rule or amend, for good. Should appointing a chief be exempt?
