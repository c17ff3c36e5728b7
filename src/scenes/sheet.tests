// The sheet's download and its rows.
import server/scenarios { anonymous, wait }
import /src/main { with_server }
import ./support/callers { admin, new_key }
import ./support/reading { sheet_header, sheet_rows, sheet_text, words_on }
import ./support/requests { page_of, post_permit, revoke }
import ./support/samples { bridge, looping_route, mill }

with scenarios

test "a stranger can't download the sheet" {
  with_server(() => { expect anonymous().get("/stretches.csv").status() == 401 })
}

test "the sheet is a download that Excel reads as UTF-8, and isn't cached" {
  with_server(() => {
    reply = admin().get("/stretches.csv")
    expect reply.bytes().starts_with("\u{feff}permit,")
    expect reply.header("content-type") == "text/csv; charset=utf-8"
    expect reply.header("content-disposition").starts_with(`attachment; filename="stretches.csv"`)
    expect reply.header("content-security-policy").contains("sandbox")
    expect reply.header("cache-control").contains("no-store")
  })
}

test "the sheet has the stretches of every active permit, and of no other" {
  with_server(() => {
    script = new_key(admin()).client
    expect sheet_rows(script) == [sheet_header]

    short_route = [bridge("Oak Run", speed_mph: 20, lanes: [3], escorts: 1)]
    expect post_permit(script, "OS-4", short_route).status() == 201
    expect post_permit(script, "OS-3").status() == 201
    expect post_permit(script, "OS-2", expires_at: "2027-03-01T10:00:00Z").status() == 201
    expect post_permit(script, "OS-1").status() == 201
    expect sheet_rows(script).size == 11

    expect revoke(script, "OS-1").status() == 200
    wait(1h)
    expect sheet_rows(script) == [
      sheet_header,
      "OS-3|2027-03-05T17:00:00Z|1|Mill Creek|Elm Street|2|45|1 or 2|0||||",
      "OS-3|2027-03-05T17:00:00Z|2|Green River|Green River|1|10|2|2||||",
      "OS-3|2027-03-05T17:00:00Z|3|Rail Yard|Rail Yard|1|45|1 or 2|0||||",
      "OS-4|2027-03-05T17:00:00Z|1|Oak Run|Oak Run|1|20|3|1||||",
    ]
  })
}

test "the sheet orders permits by their numbers as text, whatever marks those get" {
  with_server(() => {
    office = admin()
    for number in ["9", "10", "007", "-1", "1E5"] {
      expect post_permit(office, number, [mill]).status() == 201
    }

    expect sheet_rows(office)[1..].map(row => copy row.cut('|').0)
      == ["'-1", "'007", "10", "'1E5", "9"]
  })
}

test "a stretch's row ends with the places of its first and last bridges" {
  with_server(() => {
    office = admin()
    expect post_permit(office, "OS-9", looping_route).status() == 201
    expect sheet_text(office).lines()[1..] == [
      "OS-9,2027-03-05T17:00:00Z,1,Mill,Elm,2,45,1 or 2,0,I-80,10,I-80,14.5",
      "OS-9,2027-03-05T17:00:00Z,2,Green,Oak,2,10,2,2,I-80,20.25,US-6,88",
      "OS-9,2027-03-05T17:00:00Z,3,Ash,Green West,2,30,1,1,US-6,80,i 80,20.25",
      "OS-9,2027-03-05T17:00:00Z,4,Pine,Pine,1,45,1 or 2,0,I-80,13,I-80,13",
    ]
  })
}

test "the page and the sheet list lanes in the order of their numbers" {
  with_server(() => {
    office = admin()
    expect post_permit(office, "OS-1", [bridge("A", lanes: [10, 32, 2, 1])]).status() == 201
    expect words_on(page_of("OS-1")).contains("| Allowed lanes | 1 or 2 or 10 or 32 |")
    expect sheet_rows(office)
      == [sheet_header, "OS-1|2027-03-05T17:00:00Z|1|A|A|1|45|1 or 2 or 10 or 32|0||||"]
  })
}
