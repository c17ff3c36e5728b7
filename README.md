# Permit Conditions Sheet

An HTTP service for oversize-load permits. The permitting office posts each permit with its route's bridges. Officers get a roadside page that merges neighboring bridges with the same speed limit, lanes and escorts into stretches. They can look up the road and milepost where they stand, and the office can download every active permit's stretches as CSV.

## Running it

    stet build
    ADMIN_NAME=admin ADMIN_PASSWORD='a long password' tmp/main

That adds the admin on the first start, listens on 127.0.0.1:8080 and saves in data/. `HOST`, `PORT` and `DATA` change those, and `HOSTS` lists the names that it answers to. A later start doesn't reset the password, but one with a new `ADMIN_NAME` replaces the admin and ends every key (see below).

Log in, and use the `token` that comes back to make a key for the office's scripts:

    curl 127.0.0.1:8080/login --json '{"name": "admin", "password": "a long password"}'
    curl 127.0.0.1:8080/keys -H "Authorization: Bearer $TOKEN" --json '{"label": "issuing", "password": "a long password"}'

With that `key`, post a permit, read its page, download the sheet and revoke the permit:

    curl 127.0.0.1:8080/permits -H "Authorization: Bearer $KEY" --json '{
      "number": "OS-1042", "expires_at": "2030-03-05T17:00:00-06:00", "route": [
        {"name": "Mill Creek", "road": "I-80", "milepost": 10, "speed_mph": 45, "lanes": [1, 2], "escorts": 0},
        {"name": "Elm Street", "road": "I-80", "milepost": 14.5, "speed_mph": 45, "lanes": [1, 2], "escorts": 0},
        {"name": "Green River", "road": "US-6", "milepost": 88, "speed_mph": 10, "lanes": [2], "escorts": 2}]}'
    curl 127.0.0.1:8080/permits/OS-1042
    curl 127.0.0.1:8080/stretches.csv -H "Authorization: Bearer $KEY"
    curl -X POST 127.0.0.1:8080/permits/OS-1042/revoke -H "Authorization: Bearer $KEY"

`lanes` lists the allowed lanes, and lane 1 is the rightmost in the direction of travel. `road` and `milepost` are optional, but either every bridge of a permit has both, or none has either. A bridge's name or road that can't be read gets 400 (NOTES.md says which those are).

| Who | Routes |
|-|-|
| Anyone | `GET /`, where an officer types a number, `GET /permits?number=…` and `GET /permits/:number`, which also take `road` and `milepost`, `GET /healthz`, `POST /login` |
| A key or an admin | `POST /permits`, `POST /permits/:number/revoke`, `GET /stretches.csv` |
| An admin | `POST /keys`, `GET /keys`, `DELETE /keys/:id`, `POST /logout`, `POST /password` with `password` and `new_password` |

Keep the server's clock right, as with NTP, since expiry goes by it. A clock that's behind shows an expired permit as in force, and one that's ahead ends a permit early.

Permits are kept for good, on disk and in memory. 10,000 permits of 100 bridges took 190 MB of memory, or 230 MB with roads. A page or a lookup took 1 ms, and their 126 MB sheet about 2 s. Once permits fill three quarters of `STET_MEMORY`, or of the machine's memory, new ones get 507. Add memory before then, since a full server may also give 503 for a very long route's page, or for the sheet if its permits are many and short.

The sheet is sent as it's written, so it can be larger than memory. A script should check that the download finished, as curl's exit code does, since a server that stops cuts it short.

A name or a road that a spreadsheet would run, or take for a number, a date or a time, starts with a ' in the sheet, as in `'9 A`. A spreadsheet may still change a rare name, such as `€5`, unless its column is imported as text.

Pages need no sign-in, so put a proxy that buffers replies in front of a public server. Without one, a few hundred stalled requests for a very long route can make other pages of over 64 KB get 503.

Once a permit with roads has been posted, an earlier release won't start on the data.

## Looking up a place
An officer gives a road and a milepost on the front page or on the permit's page, or in the address:

    curl '127.0.0.1:8080/permits/OS-1042?road=i80&milepost=12'

For the permit above, that page says IN FORCE, and then:

    Looked up: I-80, milepost 12
    Between these bridges
    Behind the load: Mill Creek (I-80, milepost 10)
    Stretch 1 of 2    Speed limit 45 mph    Allowed lanes 1 or 2    Escorts 0
    Ahead of the load: Elm Street (I-80, milepost 14.5)
    Stretch 1 of 2    Speed limit 45 mph    Allowed lanes 1 or 2    Escorts 0

Milepost 14.5 is "At" Elm Street, and milepost 16 gives it as the "Nearest", 1.5 miles away. If the route passes a place more than once, the page says how many times, and gives each in order. The form below the answers keeps the milepost, so that a slip can be corrected.

A road may be typed in either case, and with or without spaces and hyphens, so `i80` is I-80. Between two digits they count as one hyphen, so US 1-9 and US 19 are different roads. **Any other spelling, such as U.S. 6 for US-6, is another road.**

The "Looked up" line spells the road as the permit does. If the permit doesn't list that road, it says "the road that was typed", so that a made-up link can't put its own words on the page. The form then says "Choose a road".

**A permit lists only bridges, so a lookup can't tell whether a load is on or off its route,** and no page says so. The route may leave a road between two of its bridges, go on past the last one, or use a road where it crosses none.

## If a password is stolen or forgotten
**This ends every one of the office's keys,** since any of them could be an intruder's. Its scripts get 401 until they're given new ones.

1. Stop the server, and start it with a name that it has never had, and a password that has never been used. A name that an earlier release added as a second admin isn't new.

       ADMIN_NAME=office3 ADMIN_PASSWORD='a new long password' tmp/main

2. Check that the log says each earlier admin `was replaced by` the new one, and log in. The new admin is now the only one, and every earlier password, session and key gets 401. The log names each key that was ended too.
3. Make new keys for the office's scripts.
4. No permit has changed, so search the log for what an intruder did. These lines name the caller, by a key's id or an admin's:

       permit OS-666 was posted by key:ID
       permit OS-1042 was revoked by ID

   Check every such line against the office's own records, since an intruder may have used the same key or account as the office. Revoke any permit that they posted, and post any that they revoked again under a new number.

**The office must keep its log for this.** The server writes it to standard error, and keeps no copy. It can also lose a line if the server crashes or its disk fails during that request, or if whatever stores the log is full or falls behind. Posts that an earlier release took aren't in the log at all. So check the sheet against the office's records too, though it leaves out a permit that has no bridges. An earlier release also logged each repeat of a revocation, so if a permit has several of those lines, only the first counts.

If the name isn't new, the password is missing or refused (as one is that's under 8 characters, or very common), or the disk fails, **nobody is locked out.** The server may well start anyway, so don't skip step 2. Mend the cause and start it again.

A backup from before the replacement has the earlier admins and keys, so after restoring one, start with the new name and password again.

## What's proved
These rules are proved of the code that merges, searches, writes and saves. The proofs don't promise that a request gets an answer, and they trust Stet's libraries for the store, HTTP, HTML and CSV. Two things that the rules share are only tested:
- Reading a request, and handing that code the right permit, place and time.
- How a milepost, a distance or a time is written out, on a page or in the sheet.

**Stretches**
- Every bridge is in exactly one stretch, no stretch is empty, and the stretches keep the route's order.
- A stretch's speed, lanes and escorts are at least as strict as each of its bridges', and no stricter.
- Two adjacent stretches never have identical conditions.
- A new stretch starts just where a bridge's conditions differ from the last one's, so roads and mileposts never change the stretches.
- A permit counts as in force, with those stretches, exactly when it hasn't been revoked and its expiry hasn't come.

**A lookup** of a given road and milepost. Which spellings are the same road is only tested.
- It finds each bridge on that road at that milepost, and each pair of bridges that the milepost is strictly between, if both are on that road and one comes straight after the other in the route. It finds no others, and they're in route order.
- Only if there are none, it finds the nearest bridge on that road and all that tie with it, in route order, with the exact distance. It finds nothing only if that road has no bridges.
- Each bridge has the number of the stretch that the whole page puts it in, and its own speed, lanes and escorts.

**The page** that's written for a given permit, lookup and time
- Its title and its body both start with REVOKED, EXPIRED or IN FORCE, whichever is true. REVOKED wins over EXPIRED.
- A revoked or expired permit's page is the same whatever its route is and whatever place is asked, so it shows none of its bridges, roads or conditions.
- The whole page of a permit in force lists the stretches and no others. Each bridge is named in order, with any road and milepost, under its own speed, lanes and escorts. Lanes are in the order of their numbers. A name or a road in that list can't add markup.
- A lookup's page has the "Looked up" line straight after its banner. The line names the road as the permit first spells it, or names none if the permit doesn't list that road. The line, and the form's milepost box if there's a form, give the milepost that was searched for.
- Next comes the number of answers, if there are several, and then just what the lookup found, in order. For a permit without roads, it says that there are no mileposts and lists the stretches.
- The rest of the form, the link to the whole route and the 400 page's instructions are only tested.

**The sheet** that's written for the stored permits and a given time
- It has a header, and then a row for each stretch of each permit that's in force, by number and along the route. It has no other rows.
- Those are the stretches that the page lists at that time, with the same first and last bridges, their roads and mileposts, speed, lanes and escorts.
- A cell is exact, apart from any ' that's added to keep a spreadsheet from running or changing it. Which cells get a ' is only tested.

**Saving**
- A post saves just the number, route and expiry that were read from the request, unrevoked. A revocation only marks the named permit as revoked, and a second one keeps the first time.
- Both leave every other permit as it was. A post of a number that's taken, or a revocation of one that isn't, fails and changes nothing.
- The change that saves a permit, or first revokes it, asks for one line in the log. A change that finds the number taken, or the permit already revoked, asks for none. What the line says, that it's written, and that no other code logs one, are only tested.
- No route removes a permit, changes its route or expiry, or undoes a revocation. This is also checked on every write.

**Access**
- Posting, revoking, downloading the sheet and every account route but logging in need a session or a key. That a key can't manage accounts is only tested.
- The compiler lets only the code for the office's routes post, revoke or build the sheet.

## What's checked at run time
- A posted permit's limits, such as a speed of 1 to 200, and that its names and roads can be read, are checked as it's read. The function that saves a permit takes only such a route, in which every bridge has a road and a milepost or none has either.
- A write that changes a permit is refused unless it's made for a signed-in admin or a key.

## What's only tested
The proofs stop at the edges of a request. Generated routes, and generated runs of posts, revocations, waits and power failures, go through the whole server, and every page and the sheet are compared with a plain model. Those and the example tests cover:
- Reading a posted permit, each limit from both sides, and that a valid post or revocation is accepted and saved.
- Which names and roads count as readable, and which roads are the same. Every Unicode character is tried against a separate list.
- Reading a typed road and milepost, and that one which can't be read gets 400 only while the permit is in force. Lookups on generated routes are compared with the whole page.
- That each of the 10,000,000 mileposts is shown exactly, and reads back as itself if it's typed.
- That the form offers each road once, that it gives the same page if it's sent untouched after a lookup on one of them, and that no page repeats a typed road.
- That after any lookup, even one that gets 400, the form has the road that was asked for selected, or else "Choose a road".
- That a request gets the page of the permit that it names, or the whole sheet, as of the current time, and that a page isn't cached.
- How times are written, including "Checked at", and the rest of a revoked or expired page's words.
- That a page's head has no stray words, that NOT FOUND doesn't repeat what was typed, and that a name or a road which a spreadsheet would run, or take for a date or a time, is marked as text.
- That forged credentials and revoked keys are refused, and that only an admin can manage keys.
- That a new `ADMIN_NAME` ends every earlier password, session and key for good, whole or not at all under crashes and disk faults, and that no other start ends any. Generated runs of restarts check this too.
- That data from an earlier release opens in the built server. Its two admins work until they're replaced, and its permit with unreadable names shows as it did, says that it has no mileposts, and can be revoked. A permit that was saved with US 1-9 and US 19 has two roads.
- That posts, revocations and replaced admins are logged, and that a key or a token in a path isn't. Generated requests, requests at the same time and faults check that a post or a revocation is credited only once, to the caller who made it.
- That an acknowledged permit or revocation survives crashes and disk faults, and that requests at the same time don't clash.
- That the largest permit and a lookup with 4,999 answers work in the built server, and that one that's full of 100-bridge permits still gives pages and the sheet, and takes revocations and a new admin.

Nothing checks how a browser draws a page, or how a real spreadsheet opens the sheet.
