# Permit Conditions Sheet

This is an HTTP service for oversize-load permits. The permitting office posts each permit with the bridges on its route. An officer at the roadside gets a page that merges neighboring bridges with the same speed limit, lanes and escorts into stretches, and can look up the road and milepost where they stand. The office can download every active permit's stretches as a CSV sheet.

NOTES.md has the detailed rules, and AGENTS.md says where things are in the code.

## An example
Run these commands in order, in one shell and in a fresh checkout. They need curl and jq.

First build the server and start it. It adds the admin on its first start, listens on 127.0.0.1:8080 and saves in data/.

```sh
stet build
ADMIN_NAME=admin ADMIN_PASSWORD='a long password' tmp/main &
SERVER=$!
curl -s --retry 10 --retry-connrefused 127.0.0.1:8080/healthz
```

Log in, and make a key for the office's scripts.

```sh
TOKEN=$(curl -s 127.0.0.1:8080/login --json '{"name": "admin", "password": "a long password"}' | jq -r .token)
KEY=$(curl -s 127.0.0.1:8080/keys -H "Authorization: Bearer $TOKEN" \
  --json '{"label": "issuing", "password": "a long password"}' | jq -r .key)
```

Post a permit. `lanes` lists the allowed lanes, and lane 1 is the rightmost in the direction of travel. `road` and `milepost` are optional, but either every bridge of a permit has both, or none has either.

```sh
curl 127.0.0.1:8080/permits -H "Authorization: Bearer $KEY" --json '{
  "number": "OS-1042", "expires_at": "2040-03-05T17:00:00-06:00", "route": [
    {"name": "Mill Creek", "road": "I-80", "milepost": 10, "speed_mph": 45, "lanes": [1, 2], "escorts": 0},
    {"name": "Elm Street", "road": "I-80", "milepost": 14.5, "speed_mph": 45, "lanes": [1, 2], "escorts": 0},
    {"name": "Green River", "road": "US-6", "milepost": 88, "speed_mph": 10, "lanes": [2], "escorts": 2}]}'
```

Read its whole page as an officer would, and then look up milepost 12 on I-80. In a browser, an officer types these into the form at `/`.

```sh
curl 127.0.0.1:8080/permits/OS-1042
curl '127.0.0.1:8080/permits/OS-1042?road=i80&milepost=12'
```

The lookup's page says IN FORCE, and then:

> Looked up: I-80, milepost 12\
> **Between these bridges**\
> Behind the load: Mill Creek (I-80, milepost 10)\
> Stretch 1 of 2 · Speed limit 45 mph · Allowed lanes 1 or 2 · Escorts 0\
> Ahead of the load: Elm Street (I-80, milepost 14.5)\
> Stretch 1 of 2 · Speed limit 45 mph · Allowed lanes 1 or 2 · Escorts 0

Finally, download the sheet, revoke the permit, see that its page says REVOKED, and stop the server.

```sh
curl 127.0.0.1:8080/stretches.csv -H "Authorization: Bearer $KEY"
curl -X POST 127.0.0.1:8080/permits/OS-1042/revoke -H "Authorization: Bearer $KEY"
curl 127.0.0.1:8080/permits/OS-1042
kill $SERVER
```

## Routes and settings
| Who may call | Routes |
|-|-|
| Anyone | `GET /`, `GET /permits?number=…` and `GET /permits/:number` (those two also take `road` and `milepost`), `GET /healthz`, `POST /login` |
| A key or an admin | `POST /permits`, `POST /permits/:number/revoke`, `GET /stretches.csv` |
| An admin | `POST /keys`, `GET /keys`, `DELETE /keys/:id`, `POST /logout`, `POST /password` with `password` and `new_password` |

`HOST`, `PORT` and `DATA` change where the server listens and saves, and `HOSTS` lists the names that it answers to. A later start doesn't reset the admin's password, but one with a new `ADMIN_NAME` replaces the admin and ends every key (see below).

Pages need no sign-in, so put a proxy that buffers replies in front of a public server. Without one, a few hundred stalled requests for a very long route can make other pages of over 64 KB get 503. Behind that proxy, set `STET_BEHIND_PROXY` to `https` or `http`, whichever its clients use. Without that, they all count as one client, and a stranger's wrong guesses can give the admin's right password 429.

## Limits
- **A lookup can't tell whether a load is on or off its route,** since a permit lists only bridges. The route may leave a road between two of its bridges, go on past the last one, or use a road where it crosses none.
- **A road has to be spelled much as the permit spells it.** Case makes no difference, and nor do spaces and hyphens unless they're between two digits. So `i80` is I-80, but US 1-9 isn't US 19. Any other spelling, such as U.S. 6 for US-6, is another road.
- **Expiry goes by the server's clock,** so keep it right, as with NTP. A clock that's behind shows an expired permit as in force, and one that's ahead ends a permit early.
- **Permits are kept for good,** on disk and in memory. 10,000 permits of 100 bridges took 190 MB of memory, or 230 MB with roads. A page or a lookup took 1 ms, and their 126 MB sheet about 2 s.
- **Add memory before the server is full.** Once permits fill three quarters of `STET_MEMORY`, or of the machine's memory, new ones get 507. With very large permits, posts may get 500 or 503 before any gets 507, and one that got 500 may have been saved. A full server may refuse a new key with 507 until it's restarted. It may also give 503 for a very long route's page, or for the sheet if its permits are many and short.
- **A server that stops cuts the sheet short.** The sheet is sent as it's written, so that it can be larger than memory. A script should check that the download finished, as curl's exit code does.
- **A spreadsheet may change a rare name,** such as `€5`, unless its column is imported as text. A cell that it would run, or that has a usual form of another number, a date or a time, starts with a ', as in `'9 A`.
- **A release from before permits had roads won't start on the data** once a permit with roads has been posted.

## If a password is stolen or forgotten
**This ends every one of the office's keys,** since any of them could be an intruder's. Its scripts get 401 until they're given new ones.

1. Stop the server, and start it with a name that it has never had, and a password that has never been used. A name that an earlier release added as a second admin isn't new.

       ADMIN_NAME=office3 ADMIN_PASSWORD='a new long password' tmp/main

2. Check that the log says each earlier admin `was replaced by` the new one, and log in. The new admin is now the only one, and every earlier password, session and key gets 401. The log names each key that was ended too.
3. Make new keys for the office's scripts.
4. No permit has changed, so search the log for what an intruder did. These lines name the caller, by a key's id or an admin's:

       permit OS-666 was posted by key:ID
       permit OS-1042 was revoked by ID

   Check every such line against the office's own records, since an intruder may have used the same key or account as the office. Revoke any permit that they posted, and post any that they revoked again under a new number.

**The office must keep its log for this.** The server writes it to standard error, and keeps no copy. It can also lose a line if the server crashes or its disk fails during that request, or if whatever stores the log is full or falls behind. Posts that an earlier release took aren't in the log at all. So check the sheet against the office's records too, though it leaves out a permit that has no bridges. An earlier release also logged each repeat of a revocation, so if a permit has several of those lines, only the first counts.

If the name isn't new, the password is missing or refused (as one is that's under 8 characters, or very common), or the disk fails, **nobody is locked out.** The server may well start anyway, so don't skip step 2. Mend the cause and start it again.

A backup from before the replacement has the earlier admins and keys, so after restoring one, start with the new name and password again.

## What's proved
`stet prove` proves these rules of the code that merges, searches, writes and saves. The proofs don't promise that a request gets an answer, and they trust Stet's libraries for the store, HTTP, HTML and CSV.

- **Stretches.** Every bridge is in exactly one stretch, in the route's order, and a stretch's conditions are just those of each of its bridges. A new stretch starts only where the conditions change, so neighbors never match, and roads and mileposts make no difference.
- **Lookups.** A lookup finds every bridge at that milepost on that road, and every pair of neighbors in the route that are both on that road and on either side of it, in route order. If there are none, it finds the nearest bridges on that road. Each has its own conditions, and the stretch number that the whole page gives it.
- **Pages.** A permit's page starts with REVOKED, EXPIRED or IN FORCE, whichever is true. A revoked or expired permit's page is the same whatever its route is and whatever is looked up. While it's in force, its whole page lists just its stretches, and a lookup on a permit with roads just what was found. A bridge's name or road there can't add markup. A lookup's page gives the milepost that was searched for, and names the road only as the permit spells it.
- **The sheet.** It has one row for each stretch of each permit that's in force, and no others. Its cells agree with the page, apart from any ' that's added.
- **Saving.** A post saves just the permit that was read from the request, and a revocation only marks the permit that it names. No route removes or alters a permit, or undoes a revocation. The change that posts or first revokes a permit asks for one line in the log, and a repeat asks for none.
- **Access.** Posting, revoking, downloading the sheet and every account route but logging in need a session or a key. The compiler lets only the code for the office's routes post, revoke or build the sheet.

Two more rules are checked on every call. A posted permit has to be within its limits, and a write that changes a permit has to be made for a signed-in admin or a key.

## What's only tested
`stet test --scripts` runs the tests. They send examples and generated requests through the whole server, with crashes, disk faults and callers at the same time, and compare its pages and its sheet with a plain model. Scripts also try the built server on the largest permits, with its memory full, and on data from earlier releases.

These jobs are only tested:
- Reading a request, accepting a valid one, and handing the proved code the right permit, lookup and time.
- Deciding which names can be read, which spellings are the same road, and which cells get a '.
- Writing out a milepost, a distance or a time, and the rest of a page, such as its form and the road that's selected there.
- Keeping a page from being cached, or from repeating what was typed.
- Refusing forged or ended credentials, keeping a key from managing accounts, and replacing an admin.
- Writing the log's lines, naming the right caller in them, and keeping keys and tokens out of them.
- Keeping an acknowledged permit or revocation through a crash or an upgrade.

Nothing checks how a browser draws a page, or how a real spreadsheet opens the sheet.
