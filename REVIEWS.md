# Reviews

## 2027-01-07, at 2d83ca7
One minor bug, in the sheet. I found none in the pages, the lookups, saving or access.

### Bug: the sheet doesn't mark a name or a road that reads as a time, such as `9 A`
- **Input:** post this, and download `/stretches.csv`. `12 P` and `1:30 p` do the same.

      {"number": "OS-1", "expires_at": "2030-01-01T00:00:00Z", "route": [
        {"name": "9 A", "road": "9 A", "milepost": 1, "speed_mph": 1, "lanes": [1, 2], "escorts": 0}]}

- **Right answer:** `'9 A` in the two bridge cells and the two road cells, as `9 AM` gives `'9 AM`. NOTES.md says that a cell which a spreadsheet would read as a time starts with a ', and Excel reads an hour, a space and A or P as a time. So the office would see road 9 A as 9:00 AM.
- **What it did:** `OS-1,2030-01-01T00:00:00Z,1,9 A,9 A,1,1,1 or 2,0,9 A,1,9 A,1`
- I saw the unmarked cells, but had no spreadsheet to open them in. How Excel reads them is from my knowledge of it.

### For the owner to decide
Each of these follows README.md or NOTES.md, but could hurt a user.
1. **A printout doesn't say which road was looked up, if the permit doesn't list it.** On a permit with I-80 and US-6, `US-50` at 12 and `U.S. 6` at 12 give the very same page: "Looked up: the road that was typed, milepost 12", and "This permit lists no bridge on that road." For `U.S. 6` that misleads too, and a printout can't show that the spelling was the cause. This is the open question in NOTES.md.
2. **That page's form then holds the permit's first road, with the milepost filled in.** An officer on US-50 who corrects only the milepost gets I-80's conditions. The "Looked up" line does then say I-80.
3. **Two different roads are one if only a hyphen tells them apart.** With one bridge on `US 1-9` at 50, and the next on `US 19` at 10, the form offers only US 1-9. `US 19` at 20 says "Looked up: US 1-9", and "Between" those two bridges.
4. **A server that's nearly full refuses more than new permits.** With `STET_MEMORY=128M` and 116,797 permits of 3 bridges, the sheet got 503, even after a restart. A new key got 507 until the restart, which README.md doesn't mention. With 256M and 23 permits of 5,000 long-named bridges, a lookup with 4,999 answers got 503, and so did the next post, before any had got the 507 that README.md promises. Whole-route pages, logins and revocations still worked.

### What I tried, on the built server
- **Lookups:** 10,000 on 400 random routes, with ties, repeats, markup and respelled roads, against a separate model. The line, the box and the answers all matched, as did the sheet's 2,277 rows. Each form on a listed road gave the same answers when it was sent untouched.
- **Odd input:** typed and posted mileposts at each limit and in odd notations, broken queries on live and revoked permits, odd expiries, a permit as it expired, repeated fields, and 60 names that look like formulas, numbers or dates.
- **Callers:** a stranger and a key on the office's routes, 32 posts or revocations of one number at once, reused idempotency keys, and a login during a flood of wrong guesses. No key or token reached the log from a path, a query, a header or a body.
- **Restarts:** four kills under load lost none of 5,313 acknowledged permits, or their revocations. Also 16 starts with new, old or bad admin settings, a second server on the same data, and older data reached through a link. With each data file cut short or missing, the server either still had its permits or refused to start.
- **Size:** the largest permits and lookups each took under 0.3 s. A 38 MB sheet that was read over 92 s, during a post and a revocation, was as of its start, and curl reported each one that a stop cut short. 400 stalled requests for the longest lookups didn't hold up other pages.
- **Not tried:** a browser, a spreadsheet, or setting the clock back.

## 2027-01-07, second review, at 306cb27
One bug, in recovering from a stolen password or key. I found none in the stretches, the pages, saving or access. The sheet's bug above is still open.

### Bug: README.md's steps after a theft can't find a forged permit that has no bridges
- **Input:** with a stolen key, post this. Then follow "If a password is stolen or forgotten" in README.md.

      {"number": "OS-666", "expires_at": "2030-01-01T00:00:00Z", "route": []}

- **Right answer:** the office can learn that OS-666 exists. Step 4 says to "check the log and the sheet for what an intruder did", and to "revoke any permit that they posted", which takes its number.
- **What it did:** OS-666 is in neither, and no route lists permits. After the admin was replaced, its page still said "IN FORCE", "until 2030-01-01" and "This route crosses no bridges."
  - The sheet has no row for it, as NOTES.md says.
  - The log names no posted permit, even with `STET_AUDIT=all`. Its line for this post was `audit: attempt 2517671422185837314.2 POST /permits caller sum:0b3f55b469b6ce2e`, and that sum isn't the key's id.
- A forged permit that has bridges is in the sheet, but nothing there or in the log says who posted it. The office finds it only by comparing the sheet with its own records.

### For the owner to decide
1. **The log credits a revocation to a caller who only repeated it.** One key revoked OS-2, and a second key revoked it again, which changed nothing. The log has `permit OS-2 was revoked by key:…` for each. Step 4 says to post again any permit that an intruder revoked, so an office that searches for the intruder's key could reissue one that it had rightly revoked.
2. **Behind the proxy that README.md advises, a stranger can keep the admin from logging in.** While one forwarded address guessed at `admin`, the right password from another got 429 on each of 10 tries, once the first few guesses were used up. So the admin couldn't log in to revoke a key. Keys and open sessions still worked. With `STET_BEHIND_PROXY=https`, all 12 tries got 200. The log suggests that setting, but README.md doesn't mention it.
3. **More cells that a spreadsheet may change have no '.** They're `€5` and `5 €` (though `$5` has one), `2027-01-07T10:00:00`, and `Mar 1 2027 5:00 A`. These are unlikely names, and I had no spreadsheet to try them in.

### What I tried, on the built server unless it says simulated
- **Accounts:** a key revoked, a logout and a new password while a request's body was still arriving, four changes of password at once, and a replacement with 100 keys. Nothing that had ended worked again. The passwords, key and token that I looked for weren't in the data files.
- **HTTP:** HEAD, ranges, conditional requests, stray query fields, other content types, and 29 odd JSON values for a bridge's fields. Over HTTP/1.0, as a proxy may use, curl still reported a 51 MB sheet that a stop or a kill cut short.
- **Disk:** 12 stops and kills under load, while the data grew to 568 MB and was compacted. All 2,756 live pages were unchanged, and all 1,376 revocations held. At a limit on the file's size, posts and a revocation got 507 and left nothing behind, pages still worked, and writes resumed once it was lifted.
- **The clock, simulated:** moving it 400 days ahead and back undid no revocation, and a later revocation had the right time. An `idempotency-key` was honored after 23 hours and a kill, and not after 26.
- **Load:** 200 requests each, 48 at a time, for a 10 MB page and a 16 MB lookup all got 200. A small page waited up to 1.3 s meanwhile.
- **The sheet:** 50 more odd names and 16 odd permit numbers. No row broke, and no cell began with =, +, - or @.
- **Not tried:** a browser, a spreadsheet or a real proxy, since this machine has none, or a disk that's really full.
