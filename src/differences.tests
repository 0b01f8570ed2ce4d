import ./words

fn reading(word: Str) -> Reading {
  Reading { word, value: words.parse_sample(word) else panic("not a sample") }
}

fn less(plus: Str, minus: Str) -> F64 { subtract(reading(plus), reading(minus)) }

test "the second number is taken from the first, as they're written" {
  expect less("5", "3") == 2.0 and less("3", "5") == -2.0
  expect less("0.3", "0.1") == 0.2 and less("+.5", "-1.25E+1") == 13.0
  expect less("1000000000000.000003", "1000000000000.000001") == 2e-6
}

test "equal numbers leave a zero with no sign" {
  (plus, minus) = each(("0", "0"), ("-0", "0"), ("1.50", "1.5"), ("1.5", "1.50"))
  expect less(plus, minus).bits() == 0
}

test "what's added to both numbers leaves no trace" (a: i32, b: i32, common: i32, scale: i8) {
  lift = Int(common) * 1_000_000_007
  expect less("{lift + a}e{scale}", "{lift + b}e{scale}") == "{Int(a) - b}e{scale}".to_float()
}

test "if either is missing, so is the difference" {
  (missing, other) = (each("", "nan", "NA"), each("1", "", "inf"))
  expect less(missing, other).is_nan() and less(other, missing).is_nan()
}

test "an infinity in either is clipped, and two don't make a gap" {
  (infinite, other) = (each("inf", "-inf"), each("1", "inf", "-inf"))
  expect less(infinite, other) == F64.infinity() and less(other, infinite) == F64.infinity()
}

expect less("1e308", "-1e308") == F64.infinity()
