# Reviews

## 2027-01-07, at 2d83ca7
One minor bug, in the sheet. I found none in the pages, the lookups, saving or access.

### Bug: the sheet doesn't mark a name or a road that reads as a time, such as `9 A`
- **Input:** post this, and download `/stretches.csv`. `12 P` and `1:30 p` do the same.

      {"number": "OS-1", "expires_at": "2030-01-01T00:00:00Z", "route": [
        {"name": "9 A", "road": "9 A", "milepost": 1, "speed_mph": 1, "lanes": [1, 2], "escorts": 0}]}

- **Right answer:** `'9 A` in the two bridge cells and the two road cells, as `9 AM` gives `'9 AM`. NOTES.md says that a cell which a spreadsheet would read as a time starts with a ', and Excel reads an hour, a space and A or P as a time. So the office would see road 9 A as 9:00 AM.
- **What it did:** `OS-1,2030-01-01T00:00:00Z,1,9 A,9 A,1,1,1 or 2,0,9 A,1,9 A,1`
- I saw the unmarked cells, but had no spreadsheet to open them in. How Excel reads them is from my knowledge of it.

### For the owner to decide
Each of these follows README.md or NOTES.md, but could hurt a user.
1. **A printout doesn't say which road was looked up, if the permit doesn't list it.** On a permit with I-80 and US-6, `US-50` at 12 and `U.S. 6` at 12 give the very same page: "Looked up: the road that was typed, milepost 12", and "This permit lists no bridge on that road." For `U.S. 6` that misleads too, and a printout can't show that the spelling was the cause. This is the open question in NOTES.md.
2. **That page's form then holds the permit's first road, with the milepost filled in.** An officer on US-50 who corrects only the milepost gets I-80's conditions. The "Looked up" line does then say I-80.
3. **Two different roads are one if only a hyphen tells them apart.** With one bridge on `US 1-9` at 50, and the next on `US 19` at 10, the form offers only US 1-9. `US 19` at 20 says "Looked up: US 1-9", and "Between" those two bridges.
4. **A server that's nearly full refuses more than new permits.** With `STET_MEMORY=128M` and 116,797 permits of 3 bridges, the sheet got 503, even after a restart. A new key got 507 until the restart, which README.md doesn't mention. With 256M and 23 permits of 5,000 long-named bridges, a lookup with 4,999 answers got 503, and so did the next post, before any had got the 507 that README.md promises. Whole-route pages, logins and revocations still worked.

### What I tried, on the built server
- **Lookups:** 10,000 on 400 random routes, with ties, repeats, markup and respelled roads, against a separate model. The line, the box and the answers all matched, as did the sheet's 2,277 rows. Each form on a listed road gave the same answers when it was sent untouched.
- **Odd input:** typed and posted mileposts at each limit and in odd notations, broken queries on live and revoked permits, odd expiries, a permit as it expired, repeated fields, and 60 names that look like formulas, numbers or dates.
- **Callers:** a stranger and a key on the office's routes, 32 posts or revocations of one number at once, reused idempotency keys, and a login during a flood of wrong guesses. No key or token reached the log from a path, a query, a header or a body.
- **Restarts:** four kills under load lost none of 5,313 acknowledged permits, or their revocations. Also 16 starts with new, old or bad admin settings, a second server on the same data, and older data reached through a link. With each data file cut short or missing, the server either still had its permits or refused to start.
- **Size:** the largest permits and lookups each took under 0.3 s. A 38 MB sheet that was read over 92 s, during a post and a revocation, was as of its start, and curl reported each one that a stop cut short. 400 stalled requests for the longest lookups didn't hold up other pages.
- **Not tried:** a browser, a spreadsheet, or setting the clock back.
