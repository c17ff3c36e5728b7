// The routes that the permitting office's system calls.
import error
import json { Json }
import tasks
import server/http { Created, Reply, Request, Response, SignedIn }
import server/saved_state { Tx }
import server/sheets
import server/verbs { Verbs }
import ./accounts
import ./permits { PermitNumber }
import ./posted { PostedPermit }
import ./sheet { Sheet }
import ./state { Revocation, State, database }

pub fn add_routes(edit router: http.Router<Text>) {
  claim before http.Router.adds(_, route, _) { route.entry is :credential }

  router.with(accounts.admin_or_key, office => {
    // These fit the longest route, even if every character of its names and roads is escaped.
    office.with(
      http.Options { max_body: 16 << 20, cpu: 5s },
      group => group.write("POST /permits", post),
    )
    office.write("POST /permits/:number/revoke", revoke)

    // The sheet may pass over years of ended permits between one row and the next.
    office.with(http.Options { cpu: 60s }, group => {
      group.stream("GET /stretches.csv", download_sheet)
    })
  })
}

data Receipt is Json { number: Text, page: Text }

fn post(caller: SignedIn<Text>, request: Request, new: PostedPermit) -> Response {
  claim before State.post(_, number, route, expires_at) {
    number == new.number and identical(route, new.route) and expires_at == new.expires_at
  }

  if posted.missing_field(new.route) is some(field) {
    refusal = error.bad_request("is needed, unless no bridge has a road or a milepost")
    fail error.with_field(refusal, "route{field}")
  }

  database.write(request, caller, (state, tx) => {
    // There's a line if this is the change that saves the permit, and otherwise none.
    claim Tx.log_after_commit.calls.size
      == if (old state).permits.row(new.number) is none { 1 } else { 0 }

    state.post(new.number, new.route, new.expires_at)
    tx.log_after_commit("permit {new.number} was posted by {caller.id}")
    Created(Receipt { number: new.number, page: "/permits/{new.number}" }).respond()
  })
}

data Revoked is Json { number: Text, revoked_at: Moment }

fn revoke(caller: SignedIn<Text>, request: Request, number: PermitNumber) -> Response {
  claim before State.revoke(_, revoked, _) { revoked == number }

  database.write(request, caller, (state, tx) => {
    // There's a line if this is the change that revokes the permit, and otherwise none.
    claim Tx.log_after_commit.calls.size
      == if (old state).permits.row(number) is some(was) and was.revoked_at is none { 1 } else { 0 }

    tx.allow_when_full()
    Revocation { revoked_at, is_repeat } = state.revoke(number, tx.now)
    if not is_repeat {
      tx.log_after_commit("permit {number} was revoked by {caller.id}")
    }

    http.json_of(200, Revoked { number, revoked_at })
  })
}

// Excel needs this to show letters outside ASCII.
const byte_order_mark = "\u{feff}"

fn download_sheet(_: SignedIn<Text>, edit out: http.Stream) {
  // This holds the state for the whole download, which costs little since permits seldom change.
  var sheet = Sheet(database.state(), Clock.now())
  out.send_with(http.user_file_download(sheets.content_type, "stretches.csv", []), to => {
    to.add(byte_order_mark)
    while sheet.next_part() is some(part) {
      to.add(part)
      if not tasks.yield_now() { fail error.unavailable() }
    }
  })
}
