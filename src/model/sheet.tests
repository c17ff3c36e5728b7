// Reads a sheet's rows, and says which it has to have.
import csv
import ./pages { ShownStretch }

// The rows below a sheet's header, without the marks that keep a spreadsheet from running a cell.
pub fn rows_in(sheet: Str) -> List<Text> {
  csv.rows(sheet, ',')[1..].map(row => row.map(cell => csv.unescape_formula(cell)).join("|"))
}

// The rows that a sheet needs to agree with a page, with a | between their cells.
pub fn rows_matching(shown: [ShownStretch], number: Str, expires_at: Str) -> List<Text> {
  List.filled_by(shown.size, index => {
    ShownStretch { conditions, bridges } = shown[index]
    (first, last) = (bridges[0], bridges[bridges.size - 1])
    extent = "{first.name}|{last.name}|{bridges.size}"
    rules = "{conditions.speed_mph}|{conditions.lanes}|{conditions.escorts}"
    places = "{first.road}|{first.milepost}|{last.road}|{last.milepost}"
    "{number}|{expires_at}|{index + 1}|{extent}|{rules}|{places}"
  })
}
