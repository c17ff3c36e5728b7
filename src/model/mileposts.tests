// Reads and writes mileposts, as a whole number of thousandths of a mile.

pub fn thousandths(milepost: Str) -> Int {
  (whole, decimals) = milepost.cut('.')
  "{whole}{(decimals else "").pad_end(3, '0')}".to_int() else panic("a milepost isn't a number")
}

pub fn in_miles(count: Int) -> Text {
  if count % 1_000 == 0 { return "{count / 1_000}" }
  "{count / 1_000}.{(count % 1_000).zero_pad(3).trim_end_chars("0")}"
}

pub fn shown_milepost(typed: Str) -> Text { in_miles(thousandths(typed)) }
