// Finding a permit by its number, and the NOT FOUND page.
import server/scenarios { anonymous }
import /src/main { with_server }
import ./support/callers { admin }
import ./support/reading { words_on }
import ./support/requests { page_of, post_permit }
import ./support/samples { mill }

with scenarios

test "an officer finds a permit by typing its number" {
  with_server(() => {
    expect post_permit(admin(), "OS-1").status() == 201
    expect anonymous().get("/").body.contains(`<form action="/permits">`)
    found = anonymous().get("/permits?number=+os-1+")
    expect words_on(found).starts_with("IN FORCE | Permit OS-1 ")
    expect found.header("cache-control").contains("no-store")

    for typed in ["", "OS-2", "OS-1%00", "9".repeat(3_000)] {
      missed = anonymous().get("/permits?number={typed}")
      expect missed.status() == 404 and missed.body.contains("<form")
    }
  })
}

test "an officer finds a permit by pasting its number from a document" {
  with_server(() => {
    expect post_permit(admin(), "OS-1").status() == 201
    for pasted in ["OS-1\u{a0}", "OS\u{2011}1", "\u{202a}OS-1\u{202c}"] {
      found = anonymous().get("/permits?number={pasted.percent_encode()}")
      expect words_on(found).starts_with("IN FORCE | Permit OS-1 ")
    }
  })
}

// Spaces and invisible marks, and then the characters that a document may use for a hyphen.
const blanks = " \t\u{a0}\u{2009}\u{202f}\u{3000}\u{200b}\u{200e}\u{202a}\u{202c}\u{2060}\u{feff}"
const hyphens = "-\u{2010}\u{2011}\u{2012}\u{2013}\u{2212}"

test "whatever looks like a permit's number finds that permit, and nothing else does" {
  with_server(() => {
    office = admin()
    for number in ["OS-1-A", "OS1A", "OS--1-A"] {
      expect post_permit(office, number).status() == 201
    }

    for blank in blanks.chars {
      for hyphen in hyphens.chars {
        pasted = "{blank} Os{hyphen}1{hyphen}a {blank}"
        found = anonymous().get("/permits?number={pasted.percent_encode()}")
        expect words_on(found).starts_with("IN FORCE | Permit OS-1-A ")
      }
    }

    // Each of these could stand for more than one number. A phone turns -- into the long dash.
    for unclear in ["OS 1 A", "OS\u{ad}1\u{ad}A", "OS\u{2014}1-A"] {
      expect anonymous().get("/permits?number={unclear.percent_encode()}").status() == 404
    }
  })
}

test "a number in the path wins over one in the query" {
  with_server(() => {
    office = admin()
    for number in ["OS-1", "OS-3"] { expect post_permit(office, number, [mill]).status() == 201 }
    page = anonymous().get("/permits/OS-1?number=OS-3")
    expect page.status() == 200 and page.body == page_of("OS-1").body
  })
}

test "a number that was never posted gets a page that says so" {
  with_server(() => {
    page = page_of("OS-404")
    expect page.status() == 404 and page.header("cache-control").contains("no-store")
    expect words_on(page).starts_with("NOT FOUND")
  })
}

test "the NOT FOUND page is the same whatever was typed" {
  with_server(() => {
    expect post_permit(admin(), "OS-1").status() == 201
    plain = page_of("OS-404")
    expect not plain.contains("OS-404")
    for typed in ["OS-", "OS-11", "call 555-0100 to pay", `"><h1>IN FORCE`] {
      for path in ["/permits/", "/permits?number="] {
        missed = anonymous().get("{path}{typed.percent_encode()}")
        expect missed.status() == 404 and missed.body == plain.body
      }
    }
  })
}
