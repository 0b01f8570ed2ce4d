// A recording, read from a column of numbers.
import system

// A missing sample is kept as NaN, so that it holds its place and a sample takes just 8 bytes.
pub data Record { samples: List<F64> = [], line_count: Size = 0 }

pub data BadLine { number: Size, start: Text }

pub BadLine is Shown {
  fn text(self) -> LogLine {
    "line {@number} isn't a sample, a gap or a # comment: {system.unquoted_line(@start)}"
  }
}

const quoted_bytes = 40

fn parse_sample(word: [u8]) -> F64? {
  if word.to_float() is some(number) { return number }
  if word.is_empty() or word.equals_no_case_ascii("na") { return F64.nan() }
  word.to_inf_or_nan()
}

spec fn is_readable(word: [u8]) -> Bool {
  word.size == 0
    or word.starts_with("#")
    or word.equals_no_case_ascii("na")
    or word.to_float() is not none
    or word.to_inf_or_nan() is not none
}

pub fn Record.add_line(edit self, line: [u8]) {
  // Only a comment is passed over. Any other line takes a sample's place, or is refused.
  claim if succeeds {
    @samples.size == old @samples.size + if line.trim().starts_with("#") { 0 } else { 1 }
  }

  // A line is refused exactly when it can't be read, and the earlier samples stay as they were.
  claim succeeds == is_readable(line.trim())
  claim @samples.size >= old @samples.size
  claim identical(@samples[..old @samples.size], old @samples)

  // A number is taken at its value, and a blank line is a gap.
  claim if @samples.size > old @samples.size {
    added = @samples[old @samples.size]
    (if line.trim().to_float() is some(number) { identical(added, number) })
      and (if line.trim().size == 0 { added.is_nan() })
  }

  @line_count += 1
  word = line.trim()
  if word.starts_with("#") { return }
  sample = parse_sample(word)
    else fail BadLine { number: @line_count, start: word.first_items(quoted_bytes).utf8_lossy() }
  @samples.push(sample)
}

pub fn count_missing(samples: [F64]) -> Int { samples.count(sample => sample.is_nan()) }

// A gap is a run of one or more missing samples.
pub fn count_gaps(samples: [F64]) -> Int {
  var gaps = 0
  for at, sample in samples {
    if sample.is_nan() and (at == 0 or not samples[at - 1].is_nan()) { gaps += 1 }
  }

  gaps
}
