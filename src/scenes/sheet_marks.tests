// Which of the sheet's cells start with a ', so that a spreadsheet won't run or change them.
import csv
import server/scenarios
import /src/main { with_server }
import ./support/callers { admin }
import ./support/reading { post_and_read, sheet_header, sheet_rows, sheet_text }
import ./support/requests { post_permit }
import ./support/samples { bridge, one_stretch_each }

with scenarios

test "a bridge's name can't run as a formula or break its row" {
  with_server(() => {
    office = admin()
    route = [bridge("=1+1"), bridge("Río \"A\",\nnorth")]
    expect post_permit(office, "OS-1", route).status() == 201
    expect sheet_rows(office)
      == [sheet_header, "OS-1|2027-03-05T17:00:00Z|1|'=1+1|Río \"A\",\nnorth|2|45|1|0||||"]
  })
}

test "a spreadsheet won't take a permit's number or a bridge's name for a date" {
  with_server(() => {
    office = admin()
    expect post_permit(office, "OCT-2041", [bridge("MAR-4-11")]).status() == 201
    expect sheet_rows(office)
      == [sheet_header, "'OCT-2041|2027-03-05T17:00:00Z|1|'MAR-4-11|'MAR-4-11|1|45|1|0||||"]
  })
}

test "a spreadsheet won't run a road, or take it for a date or another number" {
  with_server(() => {
    office = admin()
    road = each("=1+1", "MAR-12", "3-4", "007", "1E5")
    expect post_permit(office, "OS-1", [bridge("Elm", road, "100")]).status() == 201
    expect sheet_rows(office)[1].ends_with("|'{road}|100|'{road}|100")
  })
}

test "a name or a road such as 9 A is marked as text in the sheet, and not on a page" {
  with_server(() => {
    office = admin()
    (text, mark) = each(
      (each("9 A", "12 P", "1:30 p", "Mar 1 2027 5:00 A", "9 AM"), "'"),
      (each("9A", "A", "Bridge 9 A", "9 W", "I-80"), ""),
    )

    _ = post_and_read(office, "A-1042", [bridge(text, text, "1", speed_mph: 20)])
    cell = "{mark}{text}"
    expect sheet_rows(office)
      == [sheet_header, "A-1042|2027-03-05T17:00:00Z|1|{cell}|{cell}|1|20|1|0|{cell}|1|{cell}|1"]
  })
}

// The cell that the sheet has for each of these bridges' names.
fn cells_for(names: [Text]) -> List<Text> {
  office = admin()
  expect post_permit(office, "OS-1", one_stretch_each(names)).status() == 201
  csv.rows(sheet_text(office), ',')[1..].map(row => copy row[3])
}

test "any date or time in a name is marked as text" {
  with_server(() => {
    var names: List<Text> = ["3/4", "3-4-11", "1:30", "5 PM", "5:30 am", "Sept 9", "Mar 4 5:30 PM"]
    for month in "January February March April May June July August September October November December".words() {
      for word in [copy month, copy month[..3], month[..3].upper_ascii(), month.lower_ascii()] {
        for gap in ["", " ", "-", "/"] {
          names.append(["{word}{gap}12", "12{gap}{word}", "4{gap}{word}{gap}2011"])
        }
      }
    }

    expect cells_for(names).filter(cell => not cell.starts_with("'")) == []
  })
}

// Every text of up to three of these parts.
fn name_starts() -> List<Text> {
  parts: List<Text> = ["", "1", ":", " ", "-", ",", "=", "Mar ", "pm", "9 A", "Bridge ", "€"]
  starts = parts.flat_map(a => parts.flat_map(b => parts.map(c => "{a}{b}{c}")))
  Set.of(starts).keys()
}

test "an A or a P counts as AM or PM just if it ends a cell, after a digit and a space" {
  with_server(() => {
    letter = each("A", "a", "P", "p")
    (ending, same_as) = each(
      ("0 {letter}", "0 {letter}M"),
      ("9 {letter}", "9 {letter}m"),
      ("9{letter}", "9W"),
      ("9  {letter}", "9  W"),
      ("9\t{letter}", "9\tW"),
      ("9-{letter}", "9-W"),
      ("9: {letter}", "9: W"),
      ("9 {letter} ", "9 W "),
      ("9 {letter} 9", "9 W 9"),
    )

    starts = name_starts()
    cells = cells_for(starts.flat_map(start => ["{start}{ending}", "{start}{same_as}"]))
    expect cells.size == 2 * starts.size
    unlike = cells.chunks(2).filter(pair => pair[0].starts_with("'") != pair[1].starts_with("'"))
    expect unlike.map(pair => copy pair[0]) == []
  })
}

// Excel shows the mark, so it's only put where it's needed.
test "an ordinary name isn't marked" {
  with_server(() => {
    names: List<Text> = [
      "I-80 over Mill Creek",
      "May",
      "May Creek 2",
      "Marsh 12",
      "MA-2",
      "P-1042",
      "Río 5",
      "12",
    ]
    expect cells_for(names) == names
  })
}
