// The routes that the permitting office's system calls.
import json { Json }
import server/http { Created, Reply, Request, Response, SignedIn }
import server/sheets
import server/verbs { Verbs }
import ./accounts
import ./bridges { Route }
import ./permits { PermitNumber }
import ./sheet
import ./state { State, database }

pub fn add_routes(edit router: http.Router<Text>) {
  claim before http.Router.adds(_, route, _) { route.entry is :credential }

  router.with(accounts.admin_or_key, office => {
    // These fit the longest route, even if every character of its names is escaped.
    office.with(
      http.Options { max_body: 16 << 20, cpu: 5s },
      group => group.write("POST /permits", post),
    )
    office.write("POST /permits/:number/revoke", revoke)

    // The whole sheet is built in memory, so that it shows the permits as they were at one moment.
    office.with(http.Options { time_limit: 300s, memory: 2 << 30 }, group => {
      group.read("GET /stretches.csv", download_sheet)
    })
  })
}

data NewPermit is Json { number: PermitNumber, expires_at: Moment, route: Route }
data Posted is Json { number: Text, page: Text }

fn post(caller: SignedIn<Text>, request: Request, new: NewPermit) -> Response {
  claim before State.post(_, number, route, expires_at) {
    number == new.number and identical(route, new.route) and expires_at == new.expires_at
  }

  database.write(request, caller, (state, _) => {
    state.post(new.number, new.route, new.expires_at)
    Created(Posted { number: new.number, page: "/permits/{new.number}" }).respond()
  })
}

data Revoked is Json { number: Text, revoked_at: Moment }

fn revoke(caller: SignedIn<Text>, request: Request, number: PermitNumber) -> Response {
  claim before State.revoke(_, revoked, _) { revoked == number }

  database.write(request, caller, (state, tx) => {
    tx.allow_when_full()
    revoked_at = state.revoke(number, tx.now)
    tx.log_after_commit("permit {number} was revoked by {caller.id}")
    http.json_of(200, Revoked { number, revoked_at })
  })
}

fn download_sheet(_: SignedIn<Text>, request: Request) -> Response {
  now = Clock.now()
  database.read(
    request,
    state => sheets.download("stretches.csv", sheet.of_active_permits(state, now)),
  )
}
