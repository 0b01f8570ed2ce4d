import ./signals { spreadsheet_errors }

fn read_samples(text: Str) -> List<F64> {
  var record = Record {}
  for index, line in text.lines() { record.add_line(index + 1, line) }
  record.samples
}

test "numbers are read in the usual forms, and comments are passed over" {
  expect read_samples("# volts\n1\n -2.5 \n+3e-2\r\n  # more\n.5") == [1.0, -2.5, 0.03, 0.5]
}

test "a missing sample keeps its place" {
  samples = read_samples("1\n{each("", "  ", "nan", "NaN", "-nan", "NA")}\n2")
  expect samples.size == 3 and samples[1].is_nan() and samples[2] == 2.0
}

test "a spreadsheet's error is a gap if it's the whole line, and spelled just so" {
  word = each(spreadsheet_errors)
  expect "{read_samples("1\n{word}\n \t{word} \n2")}" == "[1, NaN, NaN, 2]"
  comment =
    each("{word} is a gap", "{word},1", "#{word}", word.lower_ascii(), word[..word.size - 1])
  expect read_samples("1\n{comment}\n2") == [1.0, 2.0]
}

test "an infinity is a sample, and not a gap" {
  expect read_samples("inf\n-Inf") == [F64.infinity(), -F64.infinity()]
}

test "anything else is refused, with its line number" {
  line = each("volts", "0,5", "1 2", "1.5V", "1e999", "-")
  expect read_samples("# top\n1\n{line}\n2") fails BadLine { number: 3, .. }
}

test "any number reads back as it was written" (sample: F64) {
  read_back = read_samples("{sample}")
  expect read_back == [sample] or (sample.is_nan() and read_back[0].is_nan())
}

test "a number with something stuck to it isn't taken for a number" {
  line = each("1_0", "0x10", "1e", "1 # volts", "1\r2", "1\u{0}", "nan(1)", "N/A", "1,000", "--1")
  expect read_samples(line) fails BadLine { number: 1, .. }
}

test "only the start of a long line is quoted" {
  expect read_samples("x".repeat(41)) fails BadLine { start, .. } and start == "x".repeat(40)
}

test "missing samples in a row are one gap" {
  samples = read_samples("nan\n1\nnan\n\nnan\n2\n3\nnan")
  expect count_missing(samples) == 5 and count_gaps(samples) == 3
}
