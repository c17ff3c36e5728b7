// The office's sheet, which has a row for each stretch of each permit that's in force.
import csv
import time
import ./permits { Permit }
import ./state { State }

table Column   | format: csv.ColumnFormat {
  permit       | :words
  expires_at   | :general
  stretch      | :general
  first_bridge | :words
  last_bridge  | :words
  bridge_count | :general
  speed_mph    | :general
  lanes        | :words
  escorts      | :general
}

// The rows are in the order of the permits' numbers, and then of each route.
pub fn of_active_permits(state: State, now: Moment) -> csv.Writer {
  var sheet = csv.Writer.for_people(',', Column.all.map(column => column.format))
  sheet.write_row(Column.all.map(column => copy column.name))
  for row in state.permits.all() { add_permit(edit sheet, row.key(), row.value(), now) }
  sheet
}

fn add_permit(edit sheet: csv.Writer, number: Str, permit: Permit, now: Moment) {
  :in_force(stretches) = permit.standing(now) else return
  expiry = time.Timestamp.of(permit.expires_at).text()
  for index, stretch in stretches {
    for column in Column.all {
      sheet.write_cell(match column {
        :permit => number
        :expires_at => expiry
        :stretch => "{index + 1}"
        :first_bridge => stretch.first_bridge()
        :last_bridge => stretch.last_bridge()
        :bridge_count => "{stretch.bridges.size}"
        :speed_mph => "{stretch.conditions.speed_mph}"
        :lanes => stretch.conditions.lane_list()
        :escorts => "{stretch.conditions.escorts}"
      })
    }

    sheet.end_row()
  }
}
