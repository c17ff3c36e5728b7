# Permit Conditions Sheet

An HTTP service for oversize-load permits. The permitting office posts each permit with its route's bridges. Officers get a roadside page that merges neighboring bridges with the same speed limit, lanes and escorts into stretches, and the office can download every active permit's stretches as CSV.

## Running it

    stet build
    ADMIN_NAME=admin ADMIN_PASSWORD='a long password' tmp/main

That adds the admin on the first start, listens on 127.0.0.1:8080 and saves in data/. `HOST`, `PORT` and `DATA` change those, and `HOSTS` lists the names that it answers to.

Log in, and use the `token` that comes back to make a key for the office's scripts:

    curl 127.0.0.1:8080/login --json '{"name": "admin", "password": "a long password"}'
    curl 127.0.0.1:8080/keys -H "Authorization: Bearer $TOKEN" --json '{"label": "issuing", "password": "a long password"}'

With that `key`, post a permit, read its page, download the sheet and revoke the permit:

    curl 127.0.0.1:8080/permits -H "Authorization: Bearer $KEY" --json '{
      "number": "OS-1042", "expires_at": "2030-03-05T17:00:00-06:00", "route": [
        {"name": "I-80 over Mill Creek", "speed_mph": 45, "lanes": [1, 2], "escorts": 0},
        {"name": "I-80 over Elm Street", "speed_mph": 45, "lanes": [1, 2], "escorts": 0},
        {"name": "US-6 over Green River", "speed_mph": 10, "lanes": [2], "escorts": 2}]}'
    curl 127.0.0.1:8080/permits/OS-1042
    curl 127.0.0.1:8080/stretches.csv -H "Authorization: Bearer $KEY"
    curl -X POST 127.0.0.1:8080/permits/OS-1042/revoke -H "Authorization: Bearer $KEY"

`lanes` lists the allowed lanes, and lane 1 is the rightmost in the direction of travel.

| Who | Routes |
|-|-|
| Anyone | `GET /`, where an officer types a number, `GET /permits?number=…`, `GET /permits/:number`, `GET /healthz`, `POST /login` |
| A key or an admin | `POST /permits`, `POST /permits/:number/revoke`, `GET /stretches.csv` |
| An admin | `POST /keys`, `GET /keys`, `DELETE /keys/:id`, `POST /logout`, `POST /password` with `password` and `new_password` |

Permits are kept for good, on disk and in memory. 20,000 permits of 100 bridges took 340 MB of memory, a page 1 ms, and their 100 MB sheet 1 s. A sheet is built in memory, and may use 2 GiB.

## What's proved
- Every bridge is in exactly one stretch, no stretch is empty, and the stretches keep the route's order.
- A stretch's speed, lanes and escorts are at least as strict as each of its bridges', and no stricter.
- Two adjacent stretches never have identical conditions.
- A permit counts as in force, with those stretches, exactly when it hasn't been revoked and its expiry hasn't come.
- No route removes a permit, changes its route or expiry, or undoes a revocation. This trusts the store's library, and is also checked on every write.

## What's only tested
- Reading a posted permit, and writing the page and the sheet from its stretches. That includes putting "revoked" or "expired" first, and escaping names.
- That only the office can post, revoke and download, and that only an admin can manage keys.
- That an acknowledged permit or revocation survives crashes and disk faults, and that requests at the same time don't clash.
- That the largest permit works in the built server.
