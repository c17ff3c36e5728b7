// Which of the sheet's cells start with a ', so that a spreadsheet won't run or change them.
import csv

// :words marks a formula or an odd number, but not a date like MAR-12. :codes marks that too, but
// for a whole column it would also mark I-80.
pub fn format_for(cell: Str, usual: csv.ColumnFormat) -> csv.ColumnFormat {
  if usual is :words and looks_like_date(cell) { :codes } else { usual }
}

const non_letters = ascii_set_where(c => not c.is_letter())

// True if the cell has words, and they're all ones that a spreadsheet allows in a date or a time.
fn looks_like_date(cell: Str) -> Bool {
  cell.bytes.any(c => c.is_letter())
    and without_a_or_p(cell)
      .split_in(non_letters)
      .all(word => word.is_empty() or is_date_word(word.lower_ascii()))
}

// A or P is a word of a time only at the end and after an hour, as in 9 A.
fn without_a_or_p(cell: Str) -> Str {
  ends_in_hour = cell.bytes is [.., '0'..='9', ' ', 'A' | 'a' | 'P' | 'p']
  if ends_in_hour { cell[..cell.size - 1] } else { cell }
}

const months: List<Text> = [
  "january", "february", "march", "april", "may", "june", "july", "august", "september", "october",
  "november", "december",
]

fn is_date_word(word: Str) -> Bool {
  word is "am" | "pm" or word.size >= 3 and months.any(month => month.starts_with(word))
}
