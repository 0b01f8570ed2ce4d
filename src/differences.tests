import ./record

fn reading(word: Str) -> Reading {
  Reading { word, value: record.parse_sample(word) else panic("not a sample") }
}

fn less(plus: Str, minus: Str) -> F64 { subtract(reading(plus), reading(minus)) }

test "the second number is taken from the first, as they're written" {
  expect less("5", "3") == 2.0 and less("3", "5") == -2.0
  expect less("0.3", "0.1") == 0.2 and less("+.5", "-1.25E+1") == 13.0
  expect less("1000000000000.000003", "1000000000000.000001") == 2e-6
}

test "equal numbers leave a zero with no sign" {
  (plus, minus) = each(("0", "0"), ("-0", "0"), ("1.50", "1.5"), ("1.5", "1.50"))
  expect less(plus, minus).bits() == 0
}

test "what's added to both numbers leaves no trace" (a: i32, b: i32, common: i32, scale: i8) {
  lift = Int(common) * 1_000_000_007
  expect less("{lift + a}e{scale}", "{lift + b}e{scale}") == "{Int(a) - b}e{scale}".to_float()
}

test "if either is missing, so is the difference" {
  (missing, other) = (each("", "nan", "NA"), each("1", "", "inf"))
  expect less(missing, other).is_nan() and less(other, missing).is_nan()
}

test "an infinity in either is clipped, and two don't make a gap" {
  (infinite, other) = (each("inf", "-inf"), each("1", "inf", "-inf"))
  expect less(infinite, other) == F64.infinity() and less(other, infinite) == F64.infinity()
}

expect less("1e308", "-1e308") == F64.infinity()

fn marked(plus: List<F64>, minus: List<F64>, clip: clipping.Rule) -> Text {
  var samples = List.filled_by(plus.size, at => plus[at] - minus[at])
  _ = mark_clipped(edit samples, Probes { plus, minus }, clip)
  samples.map(sample => "{sample}").join(" ")
}

test "each column's limits are guessed from its own flat tops" {
  expect marked([5.0, 5.0, 5.0, 2.0, 5.0], [1.0, 2.0, 3.0, 6.0, 4.0], :guess)
    == "Infinity Infinity Infinity -4 Infinity"
  expect marked([5.0, 5.0, 5.0, 2.0], [1.0, 2.0, 3.0, 6.0], :given(Limits {})) == "4 3 2 -4"
}

test "a steady reference isn't a flat top, but it's held to the limits that were given" {
  expect marked([1.0, 2.0, 3.0], [5.0, 5.0, 5.0], :guess) == "-4 -3 -2"
  expect marked([5.0, 5.0, 5.0], [1.0, 2.0, 3.0], :guess) == "4 3 2"
  expect marked([1.0], [5.0], :given(Limits { high: 5.0 })) == "Infinity"
}

expect marked([9.0, F64.nan()], [F64.nan(), 9.0], :given(Limits { high: 5.0 })) == "NaN NaN"

test "a column that never varies is under no suspicion, whatever its level and its gaps" {
  samples = List.filled(20, each(0.0, 2.5)) + [F64.nan(), F64.infinity()]
  clip = each(clipping.Rule.guess, clipping.Rule.given(Limits { low: -9.0, high: 9.0 }))
  expect suspect_probe(Record { samples }, clip) == Suspicions {}
}

test "one sample that differs is enough for a column to be suspected" {
  samples = List.filled(20, 0.0) + [1.0]
  expect suspect_probe(Record { samples }, :given(Limits {})).zero_runs?.count == 20
}
