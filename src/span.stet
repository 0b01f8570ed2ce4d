// A range of numbers, as it's written on the command line.

pub data Span { low: F64, high: F64 }

// Reads "LOW:HIGH".
pub fn parse(text: Str) -> Span? {
  (left, right) = text.cut(':')
  low = try left.to_float()
  high = try (try right).to_float()
  if low < high { Span { low, high } } else { none }
}

expect parse("-1.5:2e3") == Span { low: -1.5, high: 2000.0 }
expect parse(each("2:1", "1:1", "1:", "1", "1:2:3", "nan:1")) is none
