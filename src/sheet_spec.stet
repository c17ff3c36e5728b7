// What the sheet has to say, for the claims in sheet.stet. Keep it apart from the code that writes
// the sheet, so that one slip can't change both.
part of sheet

// A CSV reader finds just these rows, once it has removed the ' marks that protect a spreadsheet.
spec fn reads_back_as(text: [u8], rows: [List<Text>]) -> Bool {
  csv.is_written_table(text, rows, ',', true)
}

spec fn is_line_for(line: [u8], row: [Text]) -> Bool {
  csv.appends_row(line, "", row, csv.Writer.for_people(','))
}

proof fn one_more_line(text: [u8], rows: [List<Text>], line: [u8], row: [Text]) {
  require reads_back_as(text, rows), is_line_for(line, row)

  claim reads_back_as(text + line, rows + [row])

  csv.written_table_grows(text + line, text, rows + [row], rows.size, csv.Writer.for_people(','))
}

spec fn are_numbers_of(numbers: [Text], permits: [(Text, Permit)]) -> Bool {
  numbers.size == permits.size and every i in 0..numbers.size { numbers[i] == permits[i].0 }
}

spec fn rows_in_parts(count: Int, permits: [(Text, Permit)], now: Moment) -> [List<Text>] {
  if not (1 <= count <= 1 + permits.size) { return [] }
  [header()] + rows_for_all(permits[..count - 1], now)
}

spec fn header() -> [Text] {
  [
    "permit", "expires_at", "stretch", "first_bridge", "last_bridge", "bridge_count", "speed_mph",
    "lanes", "escorts", "first_road", "first_milepost", "last_road", "last_milepost",
  ]
}

spec fn rows_for_all(permits: [(Text, Permit)], now: Moment) -> [List<Text>] {
  permits.flat_map(((number, permit)) => rows_for(number, permit, now))
}

// A revoked or expired permit has no rows.
spec fn rows_for(number: Str, permit: Permit, now: Moment) -> [List<Text>] {
  :in_force(merged) = permit.standing(now) else return []
  first_rows(number, time.Timestamp.of(permit.expires_at).text(), merged, merged.size)
}

spec fn first_rows(number: Str, expiry: Str, merged: [Stretch], count: Int) -> [List<Text>] {
  if not (1 <= count <= merged.size) { return [] }
  first_rows(number, expiry, merged, count - 1)
    + [row_for(number, expiry, count, merged[count - 1])]
}

spec fn row_for(number: Str, expiry: Str, position: Int, stretch: Stretch) -> [Text] {
  Stretch { conditions, bridges } = stretch
  [
    number,
    expiry,
    signed_decimal(position),
    bridges[0].name,
    bridges[bridges.size - 1].name,
    signed_decimal(bridges.size),
    signed_decimal(conditions.speed_mph),
    stretches.lanes_text(conditions.lanes),
    signed_decimal(conditions.escorts),
  ]
    + place_cells(bridges[0])
    + place_cells(bridges[bridges.size - 1])
}

spec fn place_cells(bridge: Bridge) -> [Text] {
  place = bridge.place else return ["", ""]
  [place.road, bridges.miles_text(place.milepost)]
}
