test "brief clipping is suspected, unless there are limits" {
  samples = [0.5, 0.9, 1.0, -0.7, 1.0, 0.2, F64.infinity(), 1.0, -0.8]
  expect find_pile_ups(samples, :guess, Limits {}) == [PileUp { level: 1.0, count: 3 }]
  expect find_pile_ups(samples.map(sample => -sample), :guess, Limits {})
    == [PileUp { level: -1.0, count: 3 }]
  expect find_pile_ups(samples, :guess, Limits { high: 1.0 }).is_empty()
  expect find_pile_ups(samples, :given(Limits {}), Limits {}).is_empty()
}

test "a pile-up is reported at its own level" {
  expect find_pile_ups([4.0, -8.0, 4.0, -8.0, 4.0, -8.0, 0.0], :guess, Limits {})
    == [PileUp { level: -8.0, count: 3 }, PileUp { level: 4.0, count: 3 }]
}

test "an extreme that's about as common as the next value isn't suspected" {
  expect find_pile_ups([4.0, 5.0, 0.0, 5.0, 4.0, 5.0], :guess, Limits {}).is_empty()
}

// Each of these values, this many times.
fn piled(piles: [(F64, Size)]) -> List<F64> {
  piles.flat_map(((level, count)) => List.filled(count, level))
}

fn suspected_within(limit: F64, samples: [F64]) -> List<PileUp> {
  limits = Limits { low: -limit, high: limit }
  find_pile_ups(samples, :given(limits), limits)
}

test "a rail takes ten samples, fewer than ten beyond, and three times the next value's" {
  (count, glitches, next, is_suspected) = each(
    (10, 0, 3, true),
    (9, 0, 1, false),
    (10, 9, 3, true),
    (10, 10, 3, false),
    (12, 9, 4, true),
    (11, 9, 4, false),
  )
  side = each(-1.0, 1.0)

  // Missing and clipped samples aren't glitches.
  samples = piled([(50.0, count), (49.0, next), (F64.nan(), 10), (100.0, 10)])
    + List.filled_by(20, n => F64(n))
    + List.filled_by(glitches, n => F64(60 + n))
  expect suspected_within(100.0, samples.map(sample => side * sample))
    == if is_suspected { [PileUp { level: side * 50.0, count }] } else { [] }
}

test "a value that's at both ends is suspected once, and 0 is the same as -0" {
  expect suspected_within(1.0, piled([(0.0, 5), (-0.0, 5)])) == [PileUp { level: 0.0, count: 10 }]
}

test "a rail and brief clipping beyond it are both suspected, from the lowest up" {
  samples = piled([(3.0, 3), (2.5, 1), (2.0, 10), (0.0, 1), (-2.0, 10), (-2.5, 1), (-3.0, 3)])
  expect find_pile_ups(samples, :guess, Limits {}).map(pile => pile.level) == [-3.0, -2.0, 2.0, 3.0]
}
