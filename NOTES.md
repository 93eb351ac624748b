# Notes

## Open questions
None.

## Rules that must always hold
1. Neither team sees the other's values for a part until both have submitted.
2. Results on opposite sides of a design limit always raise a query, however close they are. The one
   exception is an angle in `deg` against a limit in `rad`, or the other way around, if the two agree
   to about 30 digits.
3. Revising a result reopens every certificate that depends on it, whatever it's called, and even if
   it's working.
4. No part has a certificate while a quantity that supports it is unsettled, or is scheduled and
   wasn't given by both teams. Nothing is settled on a figure that breaks a design limit.
5. The units that a team works in never change whether two results agree.
6. Nobody acts for two sides. Only a team gives its own figures, and only a chief engineer rules.
7. What was submitted, answered, ruled or certified is never lost or rewritten. While a certificate
   stands, no request changes what it shows.
8. No certificate is issued unless every quantity that it rests on is settled on a figure that its
   team derived from nothing rejected, and none is issued on a contested figure as working.
9. A certificate names every team that revised one of its figures after that figure's part opened.
10. No name hides a result: each one on an open part's latest sheets is compared, queried or shown as
    working.
11. An entry in `negligible` applies only to its own quantity, in its own part, and never makes two
    results disagree.
12. A part's limits and schedule change only by a request that gives them.

## Other rules
People
- Anyone may sign up, and a chief engineer may appoint any member without asking them. A member can't
  leave a bridge. The service can't tell if one person has two accounts.
- Once someone is removed from any bridge, a repeat of any earlier request of theirs, by its
  idempotency key, gets 409 and not the first reply.
- Someone who is removed can only come back in the same role. A chief engineer can't remove themselves.
- A chief engineer sees no sealed figures either.
- Accounts, bridges and parts can't be renamed or deleted.
- A saved account whose name has an @ can log in, create a bridge and be removed from it. It can't be
  appointed, since nothing confirms that the address is theirs.

Comparing
- Any sheet counts toward opening a part, even one with a token figure. The one that opens it is blind.
- Results are matched by part and by the name that they count as, and case matters.
- Two results agree if they differ by no more than the tolerance, as a percentage of the larger one's
  size, or by no more than their quantity's negligible amount. So without one, 0 agrees only with 0,
  unless the tolerance is 100%.
- A negligible difference excuses nothing about a limit. The query is `opposite_sides_of_limit` if one
  result breaks it (rule 2), and `limit_not_met` if both do.
- A result that's exactly on a limit meets it. One of another dimension doesn't.
- Nothing is rounded, except that degrees are converted with 30 decimal places of pi.
- A saved unit such as `kNm2` or `Nmm^-2` is read as a power of the whole symbol. A certificate on it
  may be wrong until its author revises it.
- Temperatures are differences. An angle and a plain ratio have different dimensions.
- Results that agree raise no query for having different inputs.
- A quantity depends on whatever either team derived it from. A disagreement may follow from any
  earlier one, even one that's settled or that lies beyond working or figures that agree, and from any
  figure that's still sealed. Quantities that the teams derive from each other are equally early.
- A team may only derive a result from its own results, so it submits a part's inputs first, and can't
  withdraw one that's in use.

Schedules
- A part with no schedule shows `"schedule": {}`. The order of a schedule's entries doesn't matter.
- An own name that's the same as its quantity's still counts as listed, so it needs an open part.
- A team that has an own name for a quantity may give it under the scheduled name instead, unless
  that name is listed for the team too.
- A schedule gets 400 if no result of some team's could count as one of its quantities, whatever the
  sheets have, and even if the part is sealed. One that's already saved stands, and the teams may go on
  submitting under it. But it gets 400 when it's sent again, so any amendment has to mend or remove it.
- A team's own result for a quantity is the one on its latest sheet that counts as it. If there's
  none, it's the last such result that the team withdrew.
- `revised_after_opening` follows the team's own result. So if a team gave `L` and `span` blind, and
  withdrew `span` after the part opened, it isn't named once `L` is scheduled as `span`.
- Working takes no answers or comments. Those that were made on its query stay on its page.

Settling
- A team may change its answer until the query is decided. If the chosen figure breaks a limit or is
  undermined, or the chosen team gave none, only a revision can settle it. The same goes if neither
  team has a figure to settle on.
- A query is deadlocked once both teams have answered, and they back different figures. A team that
  stays silent can't be ruled against.
- There's no waiver for a figure that breaks a limit. A chief engineer may amend the criteria, on the
  record, even so that a query goes away with no ruling. That never makes a contested figure working.
- A figure is rejected even if the one that was chosen can't be settled on. It undermines figures
  that were chosen before it was rejected too.
- Only the inputs that a team lists can undermine its figure.
- Results that agree raise no query for being undermined. They're unsettled if both are.
- Any change to a figure as it's written is a revision, including its unit and its inputs.
- A revision sets aside the answers and rulings on that quantity, and on all that's derived from it.
  Opening a part or amending its criteria does so for all of its quantities.
- When a team revises a figure, those in its other parts that are derived directly from it are
  outdated, and so unsettled, until it submits those parts again, even unchanged. That shows only
  once the revised part is open.
- A certificate is issued by itself, as soon as all of a part's quantities and all that they're
  derived from are settled. A reopened one never stands again, but a new one may follow at once.
- A team contests its own figure if it backs the other team. A figure that it hasn't given yet can be
  contested too. Answers and rulings that an earlier build saved count.
- A saved certificate that breaks rule 8 stands until its bridge's next sheet, amendment or
  decision, which reopens it. If that decision settles the part, another certificate follows at once.

Sizes
- A bridge has up to 100 parts and 1,000 people, counting those who were removed. A part has up to
  200 limits, and up to 200 scheduled quantities.
- A sheet has 1 to 200 results, with up to 1,000 inputs in all, and may use 1,000 names over its life.
- A member may store 200 MB in all. Each request counts as 1 KB more than its body, plus the memory
  that it adds to the record, including any certificates that it issues. The last may go a little over.
  That's about 1,300 sheets of 200 results, or 360 of the largest, for life.
