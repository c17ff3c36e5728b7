# Notes

## Open questions
- **Should a new admin be refused a password that an earlier one had?** It's accepted. The earlier accounts stay shut, but whoever knows that password and guesses the new name can log in as the new admin. The server keeps no past passwords to compare it with, and refusing it would leave the intruder in. README.md tells the office to choose a new one.
- **Should the server refuse to start if the disk won't save a replacement?** It logs a warning and serves with the earlier admins, since a start that adds no admin locks nobody out, and officers need their pages. An intruder keeps their access until a start succeeds.

## Rules that must always hold
1. Every bridge on the route is in exactly one stretch, and the stretches keep the route's order.
2. A stretch is at least as strict as each of its bridges, and no driver is held to a stricter rule than the bridge has.
3. Two adjacent stretches never have identical conditions.
4. A revoked or expired permit's page says so before anything else, and neither the page nor the sheet lists its stretches.
5. A permit is stored as it was posted and is never lost or altered, and a revocation is never undone. Posting or revoking one permit leaves every other as it was.
6. Only the permitting office can post or revoke a permit, or download the sheet.
7. The page shows each bridge in order under its own speed, lanes and escorts, and the sheet agrees with it.
8. No key or session token is written to the log, even if a caller puts one in a path.
9. Once an admin has been replaced, no earlier password, session or key works again, whatever the server is later started with.
10. A start that adds no admin locks nobody out.
11. A replacement happens whole or not at all, before any request is served, and changes no permit.
12. Every permit that was ever accepted keeps its page, even if it would be refused today.

## Other rules
- Bridges match only when their speed, lanes and escorts are all the same.
- Anyone who has a permit's number may read its page.
- A permit is in force from when it's posted. The office corrects one by revoking it and posting another under a new number.
- Ended permits are kept whole, for good. The office adds memory as they grow.
- A permit's number is 1 to 40 capital letters, digits or hyphens. An officer may type it in either case, or paste it with typeset hyphens, or with spaces or invisible marks around it.
- A number is used once. Posting it again gets 409, even after a revocation or an expiry, unless the request repeats an `idempotency-key` within a day.
- A route has at most 5,000 bridges. Each has a name of up to 200 characters, a speed of 1 to 200 mph, at least one lane from 1 to 32, and 0 to 100 escorts. A missing or unknown field gets 400, so no condition is silently dropped.
- A post gets 400, which says which bridge it is, if a name has nothing but spaces and invisible marks (Unicode's default-ignorable characters), has a control character other than a tab, a line feed or a carriage return, or has a mark that forces the text's direction (U+202A to U+202E, or U+2066 to U+2069). Other names are stored as posted, in any script.
- The order of a bridge's lanes makes no difference, and a lane that's listed twice gets 400.
- A bridge that's listed twice is crossed twice, and is shown twice.
- A route may have no bridges. Its page says so, and it has no rows in the sheet.
- A permit is expired from the moment in `expires_at`, by the server's clock, so setting that back puts it in force again. One that has already expired may still be posted.
- A permit that's both revoked and expired is shown as revoked. Revoking it again keeps the first time.
- Pages and the sheet give times in UTC, and pages leave out the seconds. An expiry that falls outside the years 0 to 9999 in UTC is shown as the nearest moment inside them. A permit's page is never cached, and says when it was checked.
- The NOT FOUND page never repeats what was typed.
- The page and the sheet list a stretch's lanes in the order of their numbers.
- The sheet shows the permits as they were when its download began. It has a row for each stretch, by permit number and then along the route. A cell that a spreadsheet would run, or read as another number, a date or a time, starts with a '. Only English names of months are looked for, as in MAR-12.
- A key belongs to the office, and works until an admin revokes it or the admins are replaced, even after a change of password.
- An `ADMIN_NAME` isn't new if it differs from an earlier one only in the case of A to Z, or in spaces around it.
- Data that already has several admins keeps them until the next new `ADMIN_NAME`.
- The log names each permit or key that's revoked, each admin that's replaced, and who did it.
