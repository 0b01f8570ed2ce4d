// A recording, read from a column of numbers.
import system
import ./comments
import ./words

// A missing sample is kept as NaN, so that it holds its place and a sample takes just 8 bytes.
pub data Record { samples: List<F64> = [], omissions: List<Omission> = [] }

// A dropout may last for weeks, so just one of its missing samples is kept, at index `at`. `count`
// more are left out after it.
pub data Omission { at: Size, count: Size }

// How many samples are left out ahead of the one that's kept at this index.
pub fn Record.omitted_before(self, index: Int) -> Size {
  @omissions.sum(omission => if omission.at < index { omission.count } else { 0 })
}

pub fn Record.omitted(self) -> Size { @omitted_before(@samples.size) }

pub data BadLine { number: Size, start: Text }

pub BadLine is Shown {
  fn text(self) -> LogLine {
    "line {@number} isn't a sample, a gap or a # comment: {system.unquoted_line(@start)}"
  }
}

spec fn is_readable(word: [u8]) -> Bool {
  word.size == 0
    or word.starts_with("#")
    or word.equals_no_case_ascii("na")
    or word.to_float() is not none
    or word.to_inf_or_nan() is not none
}

pub fn Record.add_line(edit self, line_number: Size, line: [u8]) {
  // Only a comment is passed over. Any other line takes a sample's place, or is refused.
  claim if succeeds {
    is_comment = line.trim().starts_with("#") and not words.is_spreadsheet_error(line.trim())
    @samples.size == old @samples.size + if is_comment { 0 } else { 1 }
  }

  // A line is refused exactly when it can't be read, and the earlier samples stay as they were.
  claim succeeds == is_readable(line.trim())
  claim @samples.size >= old @samples.size
  claim identical(@samples[..old @samples.size], old @samples)

  // A number is taken at its value, and a blank line or a spreadsheet's error is a gap.
  claim if @samples.size > old @samples.size {
    added = @samples[old @samples.size]
    (if line.trim().to_float() is some(number) { identical(added, number) })
      and (if line.trim().size == 0 or words.is_spreadsheet_error(line.trim()) { added.is_nan() })
  }

  word = line.trim()
  if comments.opens_comment(word) { return }
  sample = words.parse_sample(word)
    else fail BadLine { number: line_number, start: words.quote(word) }
  @samples.push(sample)
}

pub fn count_missing(samples: [F64]) -> Int { samples.count(sample => sample.is_nan()) }

// A gap is a run of one or more missing samples.
pub fn count_gaps(samples: [F64]) -> Int {
  var gaps = 0
  for at, sample in samples {
    if sample.is_nan() and (at == 0 or not samples[at - 1].is_nan()) { gaps += 1 }
  }

  gaps
}
