// Reads the word that's on a line, or in a table's field.

const quoted_bytes = 40

// As much of a word as a message shows.
pub fn quote(word: [u8]) -> Text { word.first_items(quoted_bytes).utf8_lossy() }

// What a spreadsheet writes in a cell that has no value. It looks like a comment, but it's a gap.
pub fn is_spreadsheet_error(word: [u8]) -> Bool {
  ["#N/A", "#DIV/0!", "#VALUE!", "#REF!", "#NAME?", "#NUM!", "#NULL!"].any(
    error => word == error.bytes
  )
}

// This runs for every line, and a call would add 2% to the whole run.
pub inline fn parse_sample(word: [u8]) -> F64? {
  if word.to_float() is some(number) { return number }
  if word.is_empty() or word.equals_no_case_ascii("na") or is_spreadsheet_error(word) {
    return F64.nan()
  }

  word.to_inf_or_nan()
}
