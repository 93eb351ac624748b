# Notes

## Open questions
None.

## Rules that must always hold
1. Neither team sees the other's values for a part until both have submitted.
2. Results on opposite sides of a design limit always raise a query, however close they are. The one
   exception is an angle in `deg` against a limit in `rad`, or the other way around, if the two agree
   to about 30 digits.
3. Revising a result reopens every certificate that depends on it, whatever it's called, and even if
   it's working.
4. No part has a certificate while a quantity that supports it is unsettled, or is scheduled and
   wasn't given by both teams. Nothing is settled on a figure that breaks a design limit.
5. The units that a team works in never change whether two results agree.
6. Nobody acts for two sides. Only a team gives its own figures, and only a chief engineer rules.
7. What was submitted, answered, ruled or certified is never lost or rewritten. While a certificate
   stands, no request changes what it shows.
8. No certificate is issued unless every quantity that it rests on is settled on a figure that its
   team derived from nothing rejected, and none is issued on a contested figure as working.
9. A certificate names every team that revised one of its figures after that figure's part opened.
10. No name hides a result: each one on an open part's latest sheets is compared, queried or shown as
    working.
11. An entry in `negligible` applies only to its own quantity, in its own part, and never makes two
    results disagree.
12. A part's limits and schedule change only by a request that gives them.

## Other rules
People
- A member isn't asked before they're appointed, and can't leave a bridge.
- Once someone is removed from any bridge, a repeat of any earlier request of theirs, by its
  idempotency key, gets 409 and not the first reply.
- Someone who is removed can only come back in the same role. A chief engineer can't remove themselves.
- Accounts, bridges and parts can't be renamed or deleted.
- A saved account whose name has an @ can log in, create a bridge and be removed from it. It can't be
  appointed, since nothing confirms that the address is theirs.

Comparing
- A sheet shows `is_blind` if its part was sealed when it was sent, so the one that opens a part does.
- Case matters in the names of parts and quantities.
- The tolerance is a percentage of the larger result's size, and a difference of exactly that is
  within it. So only 0 is within the tolerance of 0, unless that's 100%.
- A result that's exactly on a limit meets it. One of another dimension doesn't.
- Nothing is rounded, except that degrees are converted with 30 decimal places of pi.
- A saved unit such as `kNm2` or `Nmm^-2` is read as a power of the whole symbol.
- Temperatures are differences. An angle and a plain ratio have different dimensions.
- Results that agree raise no query for having different inputs.
- A quantity depends on whatever either team derived it from. A disagreement may follow from any
  earlier one, even one that's settled or that lies beyond working or figures that agree, and from any
  figure that's still sealed.
- A team may only derive a result from its own results, so it submits a part's inputs first, and can't
  withdraw one that's in use.

Schedules
- A part with no schedule shows `"schedule": {}`. The order of a schedule's entries doesn't matter.
- An own name that's the same as its quantity's still counts as listed, so it needs an open part.
- A team that has an own name for a quantity may give it under the scheduled name instead, unless
  that name is listed for the team too.
- A schedule with a quantity that a team couldn't give gets its 400 whatever the sheets have, and even
  if the part is sealed. One that's already saved stands, and the teams may go on submitting under it,
  but any amendment has to mend or remove it.
- `revised_after_opening` follows a team's own result for a quantity. That's the one on its latest
  sheet that counts as it, or if there's none, the last such result that the team withdrew.
- Working takes no answers or comments. Those that were made on its query stay on its page.

Settling
- A team may change its answer until the query is decided. If the chosen figure breaks a limit or is
  undermined, or the chosen team gave none, only a revision can settle it. The same goes if neither
  team has a figure to settle on.
- There's no waiver for a figure that breaks a limit. A chief engineer may amend the criteria, on the
  record, even so that a query goes away with no ruling.
- A figure is rejected even if the one that was chosen can't be settled on. It undermines figures
  that were chosen before it was rejected too.
- Results that agree raise no query for being undermined. They're unsettled if both are.
- Any change to a figure as it's written is a revision, including its unit and its inputs.
- Opening a part sets aside the answers and rulings on all that's derived from it.
- A figure shows as outdated only once the part that was revised is open.
- A reopened certificate never stands again, but a new one may follow at once.
- A team contests its own figure if it backs the other team. A figure that it hasn't given yet can be
  contested too. Answers and rulings that an earlier build saved count.
- A decision on a query reopens any certificate that an earlier build issued on that figure as
  working, even if the decision settles it.

Sizes
- A bridge has up to 100 parts and 1,000 people, counting those who were removed. A part has up to
  200 limits, and up to 200 scheduled quantities.
- A sheet has 1 to 200 results, with up to 1,000 inputs in all, and may use 1,000 names over its life.
- A member may store 200 MB in all. Each request counts as 1 KB more than its body, plus the memory
  that it adds to the record, including any certificates that it issues. The last may go a little over.
  That's about 1,300 sheets of 200 results, or 360 of the largest, for life.
