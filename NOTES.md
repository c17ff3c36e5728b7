# Notes

## Open questions
- **When do two bridges have "matching" conditions?** SPEC.md doesn't say, and its "strictest rule of each kind" suggests that they may differ. Here they match only if the speed, the lanes and the escorts are all the same, so a stretch's strictest rule is the one that all its bridges share. Any looser match would show an officer a stricter rule than some bridge has, and a driver could be cited for it. If near matches should merge, the owner has to say how near.
- **Who may read a roadside page?** SPEC.md gives officers no accounts, so anyone who has or guesses a permit's number can. The page shows the route and its conditions, and nothing about the carrier or the load. If routes are confidential, officers need a sign-in.
- **Can a permit be amended, or start on a later day?** SPEC.md has neither. A permit is in force from when it's posted, and the office corrects one by revoking it and posting another under a new number.

## Rules that must always hold
1. Every bridge on the route is in exactly one stretch, and the stretches keep the route's order.
2. A stretch is at least as strict as each of its bridges, and no driver is held to a stricter rule than the bridge has.
3. Two adjacent stretches never have identical conditions.
4. A revoked or expired permit's page says so before anything else, and neither the page nor the sheet lists its stretches.
5. A posted permit is never lost or altered, and a revocation is never undone.
6. Only the permitting office can post or revoke a permit, or download the sheet.
