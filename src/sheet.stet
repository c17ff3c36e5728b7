// The office's sheet, which has a row for each stretch of each permit that's in force.
part sheet_spec

import csv
import time
import ./bridges { Bridge }
import ./permits { Permit }
import ./sheet_marks
import ./state { State }
import ./stretches { Stretch }

table Column     | format: csv.ColumnFormat {
  permit         | :words
  expires_at     | :general
  stretch        | :general
  first_bridge   | :words
  last_bridge    | :words
  bridge_count   | :general
  speed_mph      | :general
  lanes          | :words
  escorts        | :general
  first_road     | :words
  first_milepost | :general
  last_road      | :words
  last_milepost  | :general
}

// The sheet as of one moment. It's larger than the permits themselves, and may not fit in memory,
// so it's given a part at a time: the header, and then each permit's rows, by number.
pub type Sheet {
  state: Frozen<State>,
  now: Moment,
  numbers: List<Text>,
  parts_given: Size = 0,
  given: ProofOnly<List<u8>> = proof_only([]),  // all those parts, joined
}
  claim are_numbers_of(@numbers, @state.permits.entries())
  claim @parts_given <= 1 + @numbers.size
  claim reads_back_as(@given, rows_in_parts(@parts_given, @state.permits.entries(), @now))

pub fn Sheet.new(take state: Frozen<State>, now: Moment) -> Sheet {
  claim identical(result.state, old state) and result.now == now and result.given == ""

  Sheet { numbers: state.permits.all().keys(), state, now }
}

// The part for a permit that has no rows is empty.
pub fn Sheet.next_part(edit self) -> Text? {
  claim identical(@state, old @state) and @now == old @now
  claim if result is some(part) { @given == old @given + part } else { @given == old @given }
  claim if result is none {
    reads_back_as(@given, [header()] + rows_for_all(@state.permits.entries(), @now))
  }

  if @parts_given > @numbers.size { return none }

  spec entries = @state.permits.entries()
  spec so_far = rows_in_parts(@parts_given, entries, @now)
  part = if @parts_given == 0 {
    line = header_line()
    proof one_more_line(@given, so_far, line, header())
    line
  } else {
    number = @numbers[@parts_given - 1]
    permit = @state.permits.get(number) else panic("a listed permit is in the table")
    permit_lines(number, permit, @now, @given, proof_only(so_far))
  }

  @given = proof_only(@given + part)
  @parts_given += 1
  part
}

fn header_line() -> Text {
  claim is_line_for(result, header())

  var line = csv.Writer.for_people(',')
  line.write_row(Column.all.map(column => copy column.name))
  line.take_text()
}

// `given` is the sheet's text before these lines, and `so_far` is the rows in it.
fn permit_lines(
  number: Str,
  permit: Permit,
  now: Moment,
  given: ProofOnly<List<u8>>,
  so_far: ProofOnly<[List<Text>]>,
) -> Text {
  proved require reads_back_as(given, so_far)
  claim reads_back_as(given + result, so_far + rows_for(number, permit, now))

  :in_force(merged) = permit.standing(now) else return ""
  expiry = time.Timestamp.of(permit.expires_at).text()
  var lines = ""
  for index, stretch in merged {
    // The lines so far add the rows of the stretches that are done.
    invariant reads_back_as(given + lines, so_far + first_rows(number, expiry, merged, index))

    line = stretch_line(number, expiry, index + 1, stretch)
    spec rows = so_far + first_rows(number, expiry, merged, index)
    proof one_more_line(given + lines, rows, line, row_for(number, expiry, index + 1, stretch))
    lines.add(line)
  }

  lines
}

fn stretch_line(number: Str, expiry: Str, position: Int, stretch: Stretch) -> Text {
  claim is_line_for(result, row_for(number, expiry, position, stretch))

  cells = stretch_cells(number, expiry, position, stretch)
  formats = Column.all.map(column => sheet_marks.format_for(cells[Int(column)], column.format))
  var line = csv.Writer.for_people(',', formats)
  line.write_row(cells)
  line.take_text()
}

fn stretch_cells(number: Str, expiry: Str, position: Int, stretch: Stretch) -> List<Text> {
  claim result == row_for(number, expiry, position, stretch)

  first = stretch.first_bridge()
  last = stretch.last_bridge()
  Column.all.map(column => match column {
    :permit => copy number
    :expires_at => copy expiry
    :stretch => "{position}"
    :first_bridge => copy first.name
    :last_bridge => copy last.name
    :bridge_count => "{stretch.bridges.size}"
    :speed_mph => "{stretch.conditions.speed_mph}"
    :lanes => stretch.conditions.lane_list()
    :escorts => "{stretch.conditions.escorts}"
    :first_road => road_cell(first)
    :first_milepost => milepost_cell(first)
    :last_road => road_cell(last)
    :last_milepost => milepost_cell(last)
  })
}

fn road_cell(bridge: Bridge) -> Text { bridge.place?.road else "" }

fn milepost_cell(bridge: Bridge) -> Text {
  if bridge.place is some(place) { bridges.miles_text(place.milepost) } else { "" }
}
