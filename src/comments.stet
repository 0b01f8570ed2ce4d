// Decides which lines of the input are comments.
import ./fields { Separator }
import ./words

// A line's first field decides. In a bare column that's the whole line, once it's trimmed.
pub inline fn opens_comment(first_field: [u8]) -> Bool {
  first_field.starts_with("#") and not words.is_spreadsheet_error(first_field)
}

// What a table's first row settles about the others.
pub data RowShape { separator: Separator, field_count: Size }

// The first field that isn't blank. The rest of the line isn't split, since it may have an unclosed
// quote.
fn first_field_of(line: [u8], rows: RowShape?) -> [u8] {
  separator = rows?.separator else fields.find_separator(line)
  line.trim().cut(separator.byte).0.trim()
}

// What looks like an indented comment may be a row whose first field is empty.
fn is_indented_row(line: [u8], rows: RowShape?) -> Bool {
  rows is some(shape)
    and shape.separator is :tab
    and line.cut('#').0.has('\t')
    and fields.split(line, :tab)?.size == shape.field_count
}

// `rows` is none until the first row has been read.
pub inline fn is_table_comment(line: [u8], rows: RowShape?) -> Bool {
  // Most lines are rows, and this spares them the search for a field.
  if not line.trim().starts_with("#") { return false }
  opens_comment(first_field_of(line, rows)) and not is_indented_row(line, rows)
}
