// Reads a table a line at a time, and keeps the columns that were asked for.
import system
import ./comments { RowShape }
import ./decimals
import ./differences { Pair, Reading }
import ./fields { Field, Separator }
import ./timing { Timeline }
import ./words

// A column is given by its number, counting from 1, or else by its name.
pub data Choice { samples: Text, times: Text? = none, minus: Text? = none }

fn is_name(column: Str) -> Bool { column.is_empty() or not column.bytes.all(b => b.is_digit()) }

fn Choice.has_header(self) -> Bool {
  is_name(@samples)
    or (@times is some(times) and is_name(times))
    or (@minus is some(minus) and is_name(minus))
}

pub type BadChoice =
  | absent(column: Text)
  | ambiguous(column: Text)
  | time_is_samples
  | minus_is_samples
  | minus_is_time

pub BadChoice is Shown {
  fn text(self) -> LogLine {
    match self {
      :absent(column) => "the table has no column {column}"
      :ambiguous(column) => "the table has more than one column named {column}"
      :time_is_samples => "--column and --time can't be the same column"
      :minus_is_samples => "--column and --minus can't be the same column"
      :minus_is_time => "--time and --minus can't be the same column"
    }
  }
}

pub type BadTable =
  | no_rows
  | unclosed_quote(line: Size)
  | ragged(line: Size, count: Size, expected: Size)
  | bad_sample(line: Size, start: Text)
  | bad_time(line: Size, start: Text)

pub BadTable is Shown {
  fn text(self) -> LogLine {
    match self {
      :no_rows => "the table has no rows"
      :unclosed_quote(line) => "line {line} has a quote that isn't closed"
      :ragged(line, count, expected) =>
        "line {line} should have as many fields as the first row, {expected}, but it has {count}"
      :bad_sample(line, start) =>
        "line {line} has neither a sample nor a gap in its column: {system.unquoted_line(start)}"
      :bad_time(line, start) =>
        "line {line} has a time that isn't a finite number: {system.unquoted_line(start)}"
    }
  }
}

// Returns the column's index in a row.
fn locate(column: Str, first_row: [Field]) -> Int {
  claim if succeeds and not is_name(column) { column.to_int() == result + 1 }

  // The column has just that name, and no other column has it.
  claim if succeeds and is_name(column) {
    0 <= result < first_row.size
      and every at in 0..first_row.size { is_named(first_row[at], column) == (at == result) }
  }

  if not is_name(column) {
    if column.to_int() is some(number) and 1 <= number <= first_row.size { return number - 1 }
    fail BadChoice.absent(column)
  }

  at = first_row.find_where(field => is_named(field, column)) else fail BadChoice.absent(column)
  if first_row[at + 1..].any(field => is_named(field, column)) { fail BadChoice.ambiguous(column) }
  at
}

// Names are compared as bytes, since a recorder may not write UTF-8.
fn is_named(field: Field, name: Str) -> Bool { field.unescaped() == system.raw_name_bytes(name) }

// What the first row settles for all the others.
data Layout {
  separator: Separator,
  field_count: Size,
  samples_at: Int,
  times_at: Int?,
  minus_at: Int?,
}

fn Layout.new(choice: Choice, line_number: Size, line: [u8]) -> Layout {
  claim if succeeds {
    fields.split(line, result.separator) is some(first_row)
      and result.field_count == first_row.size
      and result.samples_at == locate(choice.samples, first_row)
      and result.times_at == choice.times.map(times => locate(times, first_row))
      and result.minus_at == choice.minus.map(minus => locate(minus, first_row))
  }

  claim if succeeds and result.minus_at is some(at) {
    at != result.samples_at and result.times_at != at
  }

  separator = fields.find_separator(line)
  row = fields.split(line, separator) else fail BadTable.unclosed_quote(line_number)
  samples_at = locate(choice.samples, row)
  times_at = choice.times.map(times => locate(times, row))
  if times_at == samples_at { fail BadChoice.time_is_samples }
  minus_at = choice.minus.map(minus => locate(minus, row))
  if minus_at == samples_at { fail BadChoice.minus_is_samples }
  if minus_at is not none and minus_at == times_at { fail BadChoice.minus_is_time }
  Layout { separator, field_count: row.size, samples_at, times_at, minus_at }
}

// If there's a column of times, each sample has its time in `timeline`. If a column is subtracted,
// `operands` has the two fields that each sample is the difference of.
pub data Contents {
  samples: List<F64> = [],
  timeline: Timeline = Timeline(),
  operands: Pair<List<F64>>?,
}

fn Contents.add_operands(edit self, plus: F64, minus: F64) {
  edit kept = @operands else panic("a table with --minus keeps its operands")
  kept.plus.push(plus)
  kept.minus.push(minus)
}

pub type Reader { choice: Choice, layout: Layout? = none, contents: Contents }
  claim (@contents.operands is none) == (@choice.minus is none)

pub fn Reader.new(take choice: Choice) -> Reader {
  operands = choice.minus.map(_ => Pair<List<F64>> { plus: [], minus: [] })
  Reader { choice, contents: Contents { operands } }
}

// What a line has in one column, if it has as many fields as the first row.
spec fn reading_at(at: Int, line: [u8], layout: Layout) -> Reading? {
  row = try fields.split(line, layout.separator)
  if row.size != layout.field_count { return none }
  word = (try row.get(at)).text.trim()
  Reading { word, value: try words.parse_sample(word) }
}

// `sample` is what the line's column of samples says, less what any other says in the same line.
spec fn is_sample_of(sample: F64, line: [u8], layout: Layout) -> Bool {
  plus = reading_at(layout.samples_at, line, layout) else return false
  minus_at = layout.minus_at else return identical(sample, plus.value)
  minus = reading_at(minus_at, line, layout) else return false
  identical(sample, differences.subtract(plus, minus))
}

fn Reader.is_comment(self, line: [u8]) -> Bool {
  // Only a line that starts with # is a comment, and never if its first field is an error.
  claim if result {
    separator = @layout?.separator else fields.find_separator(line)
    line.trim().starts_with("#")
      and not words.is_spreadsheet_error(line.trim().cut(separator.byte).0.trim())
  }

  comments.is_table_comment(line, @layout.map(layout => RowShape {
    separator: layout.separator,
    field_count: layout.field_count,
  }))
}

pub fn Reader.add_line(edit self, line_number: Size, line: [u8]) {
  spec is_blank = line.trim().size == 0
  spec is_row = not is_blank and not (old self).is_comment(line)
  spec is_past_header = (old @layout) is not none or not (old @choice).has_header()
  spec before = old @contents.samples

  // The first row settles the columns for good, and no line changes an earlier sample.
  claim if old @layout is not none or not is_row { @layout == old @layout }
  claim if succeeds and old @layout is none and is_row {
    @layout == Layout(@choice, line_number, line)
  }

  claim @contents.samples.size >= before.size
  claim identical(@contents.samples[..before.size], before)

  // No row but the header is passed over, and a blank line is a gap unless there are times.
  claim if succeeds {
    adds_sample = is_past_header and (is_row or (is_blank and @choice.times is none))
    @contents.samples.size == before.size + if adds_sample { 1 } else { 0 }
  }

  claim if @contents.samples.size > before.size {
    added = @contents.samples[before.size]
    if is_blank {
      added.is_nan()
    } else {
      @layout is some(layout) and is_sample_of(added, line, layout)
    }
  }

  // A difference's two fields are kept too, to be checked for faults.
  claim if succeeds
      and is_row
      and is_past_header
      and @layout is some(layout)
      and layout.minus_at is some(at) {
    reading_at(layout.samples_at, line, layout) is some(plus)
      and reading_at(at, line, layout) is some(minus)
      and (old @contents.operands) is some(earlier)
      and @contents.operands is some(kept)
      and identical(kept.plus, earlier.plus + [plus.value])
      and identical(kept.minus, earlier.minus + [minus.value])
  }

  if @is_comment(line) { return }
  awaits_header = @layout is none and @choice.has_header()
  if line.trim().is_empty() {
    if not awaits_header and @choice.times is none { @add_gap() }
    return
  }

  if @layout is none { @layout = Layout(@choice, line_number, line) }
  if not awaits_header { @add_row(line_number, line) }
}

fn Reader.add_gap(edit self) {
  @contents.samples.push(F64.nan())
  if @choice.minus is not none { @contents.add_operands(F64.nan(), F64.nan()) }
}

fn read_field(field: Field, line_number: Size) -> Reading {
  word = field.text.trim()
  value = words.parse_sample(word) else fail BadTable.bad_sample(line_number, words.quote(word))
  Reading { word, value }
}

fn Reader.add_row(edit self, line_number: Size, line: [u8]) {
  layout = @layout else panic("the first row settles the layout")
  row = fields.split(line, layout.separator) else fail BadTable.unclosed_quote(line_number)
  if row.size != layout.field_count {
    fail BadTable.ragged(line_number, row.size, layout.field_count)
  }

  plus = read_field(row[layout.samples_at], line_number)
  if layout.times_at is some(at) {
    text = row[at].text.trim()
    time = decimals.read(text) else fail BadTable.bad_time(line_number, words.quote(text))
    @contents.timeline.add(line_number, time)
  }

  if layout.minus_at is some(at) {
    minus = read_field(row[at], line_number)
    @contents.samples.push(differences.subtract(plus, minus))
    @contents.add_operands(plus.value, minus.value)
  } else {
    @contents.samples.push(plus.value)
  }
}

pub fn Reader.finish(take self) -> Contents {
  claim if succeeds { identical(result, old @contents) }

  if @layout is none { fail BadTable.no_rows }
  @contents
}
