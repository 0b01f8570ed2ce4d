fn marked(plus: List<F64>, minus: List<F64>, clip: clipping.Rule) -> Text {
  var samples = List.filled_by(plus.size, at => plus[at] - minus[at])
  _ = examine(edit samples, Pair { plus, minus }, :untimed, clip)
  samples.map(sample => "{sample}").join(" ")
}

test "each column's limits are guessed from its own flat tops" {
  expect marked([5.0, 5.0, 5.0, 2.0, 5.0], [1.0, 2.0, 3.0, 6.0, 4.0], :guess)
    == "Infinity Infinity Infinity -4 Infinity"
  expect marked([5.0, 5.0, 5.0, 2.0], [1.0, 2.0, 3.0, 6.0], :given(Limits {})) == "4 3 2 -4"
}

test "a steady reference isn't a flat top, but it's held to the limits that were given" {
  expect marked([1.0, 2.0, 3.0], [5.0, 5.0, 5.0], :guess) == "-4 -3 -2"
  expect marked([5.0, 5.0, 5.0], [1.0, 2.0, 3.0], :guess) == "4 3 2"
  expect marked([1.0], [5.0], :given(Limits { high: 5.0 })) == "Infinity"
}

expect marked([9.0, F64.nan()], [F64.nan(), 9.0], :given(Limits { high: 5.0 })) == "NaN NaN"

fn suspicions_of(column: List<F64>, clip: clipping.Rule) -> Suspicions {
  var samples = List.filled(column.size, 0.0)
  examine_one(edit samples, column, :untimed, clip).suspicions
}

test "a column that never varies is under no suspicion, whatever its level and its gaps" {
  samples = List.filled(20, each(0.0, 2.5)) + [F64.nan(), F64.infinity()]
  clip = each(clipping.Rule.guess, clipping.Rule.given(Limits { low: -9.0, high: 9.0 }))
  expect suspicions_of(samples, clip) == Suspicions {}
}

test "one sample that differs is enough for a column to be suspected" {
  samples = List.filled(20, 0.0) + [1.0]
  expect suspicions_of(samples, :given(Limits {})).zero_runs?.count == 20
}
