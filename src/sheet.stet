// The office's sheet, which has a row for each stretch of each permit that's in force.
part sheet_spec

import csv
import time
import ./permits { Permit }
import ./state { State }
import ./stretches { Stretch }

table Column   | format: csv.ColumnFormat {
  permit       | :words
  expires_at   | :general
  stretch      | :general
  first_bridge | :words
  last_bridge  | :words
  bridge_count | :general
  speed_mph    | :general
  lanes        | :words
  escorts      | :general
}

// The rows are in the order of the permits' numbers, and then of each route.
pub fn of_active_permits(state: State, now: Moment) -> csv.Writer {
  claim reads_back_as(result, [header()] + rows_for_all(state.permits.entries(), now))

  var sheet = csv.Writer.for_people(',', Column.all.map(column => column.format))
  sheet.write_row(Column.all.map(column => copy column.name))
  proof csv.written_table_grows(sheet.pending_text(), "", [header()], 0, sheet)

  spec entries = state.permits.entries()
  numbers = state.permits.all().keys()
  for done, number in numbers {
    // The sheet has the rows of the permits that are done.
    invariant reads_back_as(sheet, [header()] + rows_for_all(entries[..done], now))

    permit = state.permits.get(number) else panic("a listed permit is in the table")
    prove number == entries[done].0 and identical(permit, entries[done].1)
    spec so_far = [header()] + rows_for_all(entries[..done], now)
    add_permit(edit sheet, number, permit, now, proof_only(so_far))
  }

  sheet
}

// `so_far` is the rows that the sheet already has.
fn add_permit(
  edit sheet: csv.Writer,
  number: Str,
  permit: Permit,
  now: Moment,
  so_far: ProofOnly<[List<Text>]>,
) {
  proved require reads_back_as(sheet, so_far)
  claim reads_back_as(sheet, so_far + rows_for(number, permit, now))

  :in_force(merged) = permit.standing(now) else return
  expiry = time.Timestamp.of(permit.expires_at).text()
  for index, stretch in merged {
    invariant reads_back_as(sheet, so_far + first_rows(number, expiry, merged, index))

    spec start = sheet.pending_text()
    spec rows = so_far + first_rows(number, expiry, merged, index + 1)
    add_stretch(edit sheet, number, expiry, index + 1, stretch)
    proof csv.written_table_grows(sheet.pending_text(), start, rows, rows.size - 1, sheet)
  }
}

fn add_stretch(edit sheet: csv.Writer, number: Str, expiry: Str, position: Int, stretch: Stretch) {
  proved require sheet.is_between_rows()
  claim sheet.is_between_rows()
  claim sheet.escapes_formulas() == (old sheet).escapes_formulas()
    and sheet.separator_byte() == (old sheet).separator_byte()
  claim csv.appends_row(
    sheet.pending_text(),
    (old sheet).pending_text(),
    row_for(number, expiry, position, stretch),
    sheet,
  )

  spec start = sheet.pending_text()
  spec row = row_for(number, expiry, position, stretch)
  for done, column in Column.all {
    // The unfinished line has the row's first cells.
    invariant sheet.has_started_row(start, row, done)

    spec before = sheet
    sheet.write_cell(match column {
      :permit => number
      :expires_at => expiry
      :stretch => "{position}"
      :first_bridge => stretch.first_bridge()
      :last_bridge => stretch.last_bridge()
      :bridge_count => "{stretch.bridges.size}"
      :speed_mph => "{stretch.conditions.speed_mph}"
      :lanes => stretch.conditions.lane_list()
      :escorts => "{stretch.conditions.escorts}"
    })

    proof csv.started_row_grows(sheet, before, start, row, done)
  }

  proof csv.started_row_ends(sheet, start, row)
  sheet.end_row()
}
