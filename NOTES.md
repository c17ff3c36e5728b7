# Notes

## Rules that must always hold
1. Every bridge on the route is in exactly one stretch, and the stretches keep the route's order.
2. Neighboring bridges share a stretch just if their speed, lanes and escorts are all the same, whatever their roads and mileposts. So a stretch is exactly as strict as each of its bridges, and two adjacent stretches never have identical conditions.
3. The page shows each bridge in order under its own speed, lanes and escorts, and the sheet agrees with it.
4. A revoked or expired permit's page says so before anything else, and neither the page nor the sheet lists its stretches. That page, like an unknown permit's, is the same whatever is looked up.
5. A permit is stored as it was posted, and is never lost or altered. It keeps its page even if it would be refused today, and a revocation is never undone. Posting or revoking one permit leaves every other as it was.
6. Only the permitting office can post or revoke a permit, or download the sheet.
7. A lookup leaves out no answer, and gives each bridge the stretch number and conditions that the whole page gives it. Two stretches' conditions are never blended.
8. No page repeats a typed road or a number that isn't found, or says that a load is on or off its route.
9. A lookup that gets 200 on a permit in force has one line straight after the banner, as in "Looked up: I-80, milepost 12". It spells the road as the permit first does, or says "the road that was typed" if the permit doesn't list it. The line and the form's milepost box give exactly the milepost that the answers were found for, shown as a bridge's is. The box is empty on every other page.
10. After a lookup, and on the 400 page, the form has the road that was asked for selected, and never another. If that road is unlisted, missing, sent twice or not text, the list starts with "Choose a road", which is selected and sends a blank road.
11. The log names each permit that's posted, each permit or key that's revoked and each admin that's replaced, once, with the caller who did it. A request that's refused, that only repeats an `idempotency-key`, or that revokes a permit again gets no such line. No key or session token is written to the log, even if a caller puts one in a path.
12. An admin is replaced whole or not at all, before any request is served, and no permit changes. After that, no earlier password, session or key works again, whatever the server is later started with.
13. A start that adds no admin locks nobody out, even if the data has several admins.

## Other rules

### Posting and revoking
- A permit's number is 1 to 40 capital letters, digits or hyphens, and a post or a revocation has to give it exactly.
- A number is used once. Posting it again gets 409, even after a revocation or an expiry, unless the request repeats an `idempotency-key` within a day. A different post with that `idempotency-key` gets 409 too. The office corrects a permit by revoking it and posting another under a new number.
- A route has 0 to 5,000 bridges. Each has a name of up to 200 characters, a speed of 1 to 200 mph, at least one lane from 1 to 32, and 0 to 100 escorts. A missing or unknown field gets 400, so no condition is silently dropped.
- The order of a bridge's lanes makes no difference, and a lane that's listed twice gets 400.
- A name or a road may be in any script. It gets 400, which says which bridge it is, if it has nothing but spaces and invisible marks (Unicode's default-ignorable characters), has a control character other than a tab, a line feed or a carriage return, or has a mark that forces the text's direction (U+202A to U+202E, or U+2066 to U+2069).
- A road has up to 40 characters, and can't be just spaces, hyphens and invisible marks.
- A milepost is an exact number from 0 to 9999.999 with at most three decimals, not counting trailing zeros. Mileposts may rise, fall or repeat along a route.
- If a route has only some of its roads and mileposts, the 400 names the first that's missing. A null counts as missing.
- A permit is in force from when it's posted, and is expired from the moment in `expires_at`. One that has already expired may still be posted.
- A permit that's both revoked and expired is shown as revoked. Revoking it again gets 200, with the first time.

### Pages
- An officer may type a permit's number in either case, or paste it with typeset hyphens (U+2010 to U+2013, and U+2212), or with spaces or invisible marks around it.
- A permit's page is never cached, and says when it was checked.
- A bridge that's listed twice is crossed twice, and is shown twice. If a route has no bridges, its page says so.
- The page gives each bridge's road and milepost beside its name, in its stretch's list, or in the heading if it's alone. If the permit has roads, a form offers each once, in route order, as first spelled. It's above the stretches, or below a lookup's answers.
- Pages and the sheet list lanes in the order of their numbers, give mileposts without trailing zeros, and give times in UTC. Pages leave out the seconds. An expiry that falls outside the years 0 to 9999 in UTC is shown as the nearest moment inside them.

### Lookups
- Two roads are the same if they differ only in the case of A to Z, in invisible marks, or in plain or typeset spaces and hyphens. But any run of spaces and hyphens between two digits (0 to 9) counts as one hyphen, so US 1-9 is US 1 9.
- A lookup's answers are "At" each bridge on that road at exactly that milepost, and "Between" each two consecutive bridges on that road whose mileposts it's strictly between. If there are several, the page says how many times the route passes here. Each answer counts as one, even if two neighbors share a milepost.
- With no answer, a lookup shows the "Nearest" bridge on that road and all that tie with it, with the distance, or says that the permit lists no bridge on that road. A permit without roads gives its whole page, which has no form, and says that it has no mileposts. All of those get 200.
- A typed milepost is the digits 0 to 9 with at most one point, as in 12, 012.50, .5 or 12., and spaces or invisible marks around it are ignored. With both fields blank or absent, the page is the whole route. With only one, any other milepost, or a field that's sent twice or isn't text, a permit in force gets a 400 page that says what to type.
- A permit without roads gets that 400 page too. It also says that the permit has no mileposts and links to the whole route, and its form has an empty box for the road.

### The sheet
- The sheet shows the permits as they were when its download began. Its rows go by permit number, compared as text, and then along the route.
- Its last columns are `first_road`, `first_milepost`, `last_road` and `last_milepost`. They're empty for a permit without roads.
- In choosing which cells get a ', only English names of months are looked for, as in MAR-12. A cell that ends in a digit, a plain space and A or P, in either case, gets a ' if it would with AM or PM there.

### Admins and keys
- A key belongs to the office, and works until an admin revokes it or the admins are replaced, even after a change of password.
- An `ADMIN_NAME` isn't new if it differs from an earlier one only in the case of A to Z, or in spaces around it. A new admin may have a password that an earlier one had.
- If the disk won't save a replacement, the server logs a warning and serves with the earlier admins.
