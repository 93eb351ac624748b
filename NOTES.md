# Notes

## Open questions
- **Is a token submission a submission?** The spec opens a part once both teams have submitted, so a
  team could send one figure, read the other's, and then revise. We follow the spec, keep every
  revision, and show which were made blind.
- **May a part be certified when its figures break a design limit?** The spec only speaks of results
  on opposite sides of one. We say no, even if both teams agree or a chief engineer rules. There's
  no waiver, but a chief engineer can amend the limit, on the record.
- **What is a deadlock?** We take it to be that both teams have answered a query, and they back
  different figures. A team that stays silent can't be ruled against.

## Rules that must always hold
1. Neither team sees the other's values for a part until both have submitted.
2. Results on opposite sides of a design limit always raise a query, however close they are.
3. Revising a quantity reopens every certificate that depends on it.
4. No part has a certificate while a figure that supports it is unsettled or breaks a design limit.
5. The units that a team works in never change whether two results agree.
6. Nobody acts for two sides. Only a team gives its own figures, and only a chief engineer rules.
7. What was submitted, answered, ruled or certified is never lost or rewritten.
