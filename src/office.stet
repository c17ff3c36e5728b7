// The routes that the permitting office's system calls.
import error
import json { Json }
import server/http { Created, Reply, Request, Response, SignedIn }
import server/sheets
import server/verbs { Verbs }
import ./accounts
import ./bridges { Route }
import ./permits { Permit, PermitNumber }
import ./sheet
import ./state { database }

pub fn add_routes(edit router: http.Router<Text>) {
  router.with(accounts.admin_or_key, office => {
    // These fit the longest route, even if every character of its names is escaped.
    office.with(
      http.Options { max_body: 16 << 20, cpu: 5s },
      group => group.write("POST /permits", post),
    )
    office.write("POST /permits/:number/revoke", revoke)

    // The whole sheet is built in memory, so that it shows the permits as they were at one moment.
    office.with(http.Options { time_limit: 300s, memory: 2 << 30 }, group => {
      group.read("GET /stretches.csv", download_sheet)
    })
  })
}

data NewPermit is Json { number: PermitNumber, expires_at: Moment, route: Route }
data Posted is Json { number: Text, page: Text }

fn post(caller: SignedIn<Text>, request: Request, new: NewPermit) -> Response {
  database.write(request, caller, (state, _) => {
    if state.permits.has(new.number) {
      fail error.conflict("A permit already has this number.", code: "number_taken")
    }

    state.permits.insert(new.number, Permit { route: new.route, expires_at: new.expires_at })
    Created(Posted { number: new.number, page: "/permits/{new.number}" }).respond()
  })
}

data Revoked is Json { number: Text, revoked_at: Moment }

// Revoking a permit again changes nothing, so a script can safely retry.
fn revoke(caller: SignedIn<Text>, request: Request, number: PermitNumber) -> Response {
  database.write(request, caller, (state, tx) => {
    tx.allow_when_full()
    permit = error.found(state.permits.get(number))
    revoked_at = permit.revoked_at else tx.now
    if permit.revoked_at is none { state.permits.put(number, Permit { ..permit, revoked_at }) }
    http.json_of(200, Revoked { number, revoked_at })
  })
}

fn download_sheet(_: SignedIn<Text>, request: Request) -> Response {
  now = Clock.now()
  database.read(
    request,
    state => sheets.download("stretches.csv", sheet.of_active_permits(state, now)),
  )
}
