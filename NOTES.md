# Notes

## Rules that must always hold
1. Every bridge on the route is in exactly one stretch, and the stretches keep the route's order.
2. A stretch is at least as strict as each of its bridges, and no driver is held to a stricter rule than the bridge has.
3. Two adjacent stretches never have identical conditions.
4. A revoked or expired permit's page says so before anything else, and neither the page nor the sheet lists its stretches.
5. A permit is stored as it was posted and is never lost or altered, and a revocation is never undone. Posting or revoking one permit leaves every other as it was.
6. Only the permitting office can post or revoke a permit, or download the sheet.
7. The page shows each bridge in order under its own speed, lanes and escorts, and the sheet agrees with it.
8. No key or session token is written to the log, even if a caller puts one in a path.
9. Once an admin has been replaced, no earlier password, session or key works again, whatever the server is later started with.
10. A start that adds no admin locks nobody out.
11. A replacement happens whole or not at all, before any request is served, and changes no permit.
12. Every permit that was ever accepted keeps its page, even if it would be refused today.
13. A lookup leaves out no answer, and gives each bridge the stretch number and conditions that the whole page gives it. Two stretches' conditions are never blended.
14. Roads and mileposts never change a permit's stretches.
15. No page repeats a typed road, or says that a load is on or off its route. If the permit doesn't list the road, or has no roads, the "Looked up" line calls it "the road that was typed".
16. A lookup's "Looked up" line and its milepost box give exactly the milepost that the answers were found for.
17. The log credits a post or a revocation only to the caller whose request made it, and only once.
18. After a lookup, the form never has a road selected other than the one that was asked for.

## Other rules
- Bridges match only when their speed, lanes and escorts are all the same.
- Anyone who has a permit's number may read its page.
- A permit is in force from when it's posted. The office corrects one by revoking it and posting another under a new number.
- Ended permits are kept whole, for good. The office adds memory as they grow.
- A permit's number is 1 to 40 capital letters, digits or hyphens. An officer may type it in either case, or paste it with typeset hyphens, or with spaces or invisible marks around it.
- A number is used once. Posting it again gets 409, even after a revocation or an expiry, unless the request repeats an `idempotency-key` within a day.
- A route has at most 5,000 bridges. Each has a name of up to 200 characters, a speed of 1 to 200 mph, at least one lane from 1 to 32, and 0 to 100 escorts. A missing or unknown field gets 400, so no condition is silently dropped.
- A post gets 400, which says which bridge it is, if a name has nothing but spaces and invisible marks (Unicode's default-ignorable characters), has a control character other than a tab, a line feed or a carriage return, or has a mark that forces the text's direction (U+202A to U+202E, or U+2066 to U+2069). Other names are stored as posted, in any script.
- Either every bridge of a permit has a `road` and a `milepost`, or none has either. Otherwise the post gets 400, which names the first one that's missing. A null counts as missing.
- A road has up to 40 characters, must be readable as a name must, can't be just spaces, hyphens and invisible marks, and is stored as posted.
- Two roads are the same if they differ only in the case of A to Z, in invisible marks, or in plain or typeset spaces and hyphens. But any run of spaces and hyphens between two digits (0 to 9) counts as one hyphen, so US 1-9 is US 1 9 and isn't US 19. That holds for every permit, whenever it was saved. The typeset hyphens are U+2010 to U+2013 and U+2212, as in a permit's number.
- A milepost is a number from 0 to 9999.999 with at most three decimals, not counting trailing zeros. It's exact, and is shown without trailing zeros. Mileposts may rise, fall or repeat along a route.
- The order of a bridge's lanes makes no difference, and a lane that's listed twice gets 400.
- A bridge that's listed twice is crossed twice, and is shown twice.
- A route may have no bridges. Its page says so, and it has no rows in the sheet.
- A permit is expired from the moment in `expires_at`, by the server's clock, so setting that back puts it in force again. One that has already expired may still be posted.
- A permit that's both revoked and expired is shown as revoked. Revoking it again gets 200, with the first time.
- Pages and the sheet give times in UTC, and pages leave out the seconds. An expiry that falls outside the years 0 to 9999 in UTC is shown as the nearest moment inside them. A permit's page is never cached, and says when it was checked.
- The NOT FOUND page never repeats what was typed.
- The page gives each bridge's road and milepost beside its name, in its stretch's list, or in the heading if it's alone. If the permit has roads, a form above the stretches offers each once, in route order, as first spelled.
- A lookup's answers are "At" each bridge on that road at exactly that milepost, and "Between" each two consecutive bridges on that road whose mileposts it's strictly between. They're in route order, and each counts as one time that the route passes here, even if two neighbors share a milepost.
- With no answer, a lookup shows the "Nearest" bridge on that road and all that tie with it, or says that the permit lists no bridge on that road. A permit without roads gives its whole page, which has no form, and says that it has no mileposts. All of those get 200.
- A lookup that gets 200 on a permit in force has one line straight after the banner, as in "Looked up: I-80, milepost 12". The road is spelled as the permit first spells it. The milepost is shown as a bridge's is.
- After a lookup, and on the 400 page, the form has the road that was asked for selected, if the permit lists it. If that road is unlisted, missing, sent twice or not text, the list starts with "Choose a road", which is selected and sends a blank road.
- After a lookup, the form has the line's milepost in its box. The box is empty on every other page.
- A typed milepost is the digits 0 to 9 with at most one point, as in 12, 012.50, .5 or 12., and spaces or invisible marks around it are ignored. With both fields blank or absent, the page is the whole route. With only one, any other milepost, or a field that's sent twice or isn't text, a permit in force gets a 400 page that says what to type.
- A permit without roads gets that 400 page too. It also says that the permit has no mileposts and links to the whole route, and its form has a box for the road.
- A revoked, expired or unknown permit's page is the same whatever place is asked.
- The page and the sheet list a stretch's lanes in the order of their numbers.
- The sheet shows the permits as they were when its download began. It has a row for each stretch, by permit number and then along the route. A cell that a spreadsheet would run, or that has a usual form of another number, a date or a time, starts with a '. Only English names of months are looked for, as in MAR-12.
- A cell that ends in a digit, a plain space and A or P, in either case, gets a ' if it would with AM or PM there. A spreadsheet may still change a rare name, such as `€5`, unless its column is imported as text.
- The sheet's last columns are `first_road`, `first_milepost`, `last_road` and `last_milepost`. They're empty for a permit without roads.
- A key belongs to the office, and works until an admin revokes it or the admins are replaced, even after a change of password.
- An `ADMIN_NAME` isn't new if it differs from an earlier one only in the case of A to Z, or in spaces around it.
- A new admin may have a password that an earlier one had. The earlier accounts stay shut.
- If the disk won't save a replacement, the server logs a warning and serves with the earlier admins.
- Data that already has several admins keeps them until the next new `ADMIN_NAME`.
- The log names each permit that's posted, each permit or key that's revoked, each admin that's replaced, and who did it. A request that's refused, that only repeats an `idempotency-key`, or that revokes a permit again, gets no such line.
