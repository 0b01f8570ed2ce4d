test "the limits are a level, a range or a word" {
  expect Rule.read("auto") == :guess
  expect Rule.read("none") == :given(Limits {})
  expect Rule.read("1.5") == :given(Limits { low: -1.5, high: 1.5 })
  expect Rule.read("0:4095") == :given(Limits { low: 0.0, high: 4095.0 })
  expect Rule.read(each("0", "-1", "5:0")) is none
}

test "a rule is written as it's read" {
  text = each("auto", "none", "-1.5:4095")
  expect Rule.read(text).map(rule => "{rule}") == text
}

test "a sample that reaches a limit is clipped" {
  limits = Limits { low: -1.0, high: 2.0 }
  expect limits.clips(each(-1.0, -7.0, 2.0, 2.5))
  expect not limits.clips(each(-0.999, 0.0, 1.999, F64.nan()))
}

test "an infinity is clipped even with no limits" {
  expect Limits {}.clips(each(F64.infinity(), -F64.infinity()))
}

test "a flat top or bottom is taken as a limit" {
  expect guess_limits([0.0, 3.0, 3.0, 3.0, -2.0]) == Limits { high: 3.0 }
  expect guess_limits([3.0, -2.0, -2.0, -2.0]) == Limits { low: -2.0 }
  expect guess_limits([F64.nan(), F64.infinity(), 3.0, 3.0, 3.0, 0.0]) == Limits { high: 3.0 }
}

test "a smooth peak, or a flat stretch between the extremes, isn't" {
  expect guess_limits([3.0, 3.0, 0.0, 0.0, 0.0, 3.0, -1.0]) == Limits {}
  expect guess_limits([3.0, 3.0, F64.nan(), 3.0, -1.0]) == Limits {}
  expect guess_limits([]) == Limits {}
}

test "limits that are given replace the guess" {
  expect Rule.given(Limits {}).limits_for([3.0, 3.0, 3.0]) == Limits {}
}

test "brief clipping is suspected, unless there are limits" {
  samples = [0.5, 0.9, 1.0, -0.7, 1.0, 0.2, F64.infinity(), 1.0, -0.8]
  expect Rule.guess.suspicions(samples, Limits {}) == [PileUp { level: 1.0, count: 3 }]
  expect Rule.guess.suspicions(samples.map(sample => -sample), Limits {})
    == [PileUp { level: -1.0, count: 3 }]
  expect Rule.guess.suspicions(samples, Limits { high: 1.0 }).is_empty()
  expect Rule.given(Limits {}).suspicions(samples, Limits {}).is_empty()
}

test "a pile-up is reported at its own level" {
  expect Rule.guess.suspicions([4.0, -8.0, 4.0, -8.0, 4.0, -8.0, 0.0], Limits {})
    == [PileUp { level: -8.0, count: 3 }, PileUp { level: 4.0, count: 3 }]
}

test "an extreme that's about as common as the next value isn't suspected" {
  expect Rule.guess.suspicions([4.0, 5.0, 0.0, 5.0, 4.0, 5.0], Limits {}).is_empty()
}

// Each of these values, this many times.
fn piled(piles: [(F64, Size)]) -> List<F64> {
  piles.flat_map(((level, count)) => List.filled(count, level))
}

fn suspected_within(limit: F64, samples: [F64]) -> List<PileUp> {
  limits = Limits { low: -limit, high: limit }
  Rule.given(limits).suspicions(samples, limits)
}

test "a rail takes ten samples, fewer than ten beyond, and three times the next value's" {
  (count, glitches, next, is_suspected) = each(
    (10, 0, 3, true),
    (9, 0, 1, false),
    (10, 9, 3, true),
    (10, 10, 3, false),
    (12, 9, 4, true),
    (11, 9, 4, false),
  )
  side = each(-1.0, 1.0)

  // Missing and clipped samples aren't glitches.
  samples = piled([(50.0, count), (49.0, next), (F64.nan(), 10), (100.0, 10)])
    + List.filled_by(20, n => F64(n))
    + List.filled_by(glitches, n => F64(60 + n))
  expect suspected_within(100.0, samples.map(sample => side * sample))
    == if is_suspected { [PileUp { level: side * 50.0, count }] } else { [] }
}

test "a value that's at both ends is suspected once, and 0 is the same as -0" {
  expect suspected_within(1.0, piled([(0.0, 5), (-0.0, 5)])) == [PileUp { level: 0.0, count: 10 }]
}

test "a rail and brief clipping beyond it are both suspected, from the lowest up" {
  samples = piled([(3.0, 3), (2.5, 1), (2.0, 10), (0.0, 1), (-2.0, 10), (-2.5, 1), (-3.0, 3)])
  expect Rule.guess.suspicions(samples, Limits {}).map(pile => pile.level) == [-3.0, -2.0, 2.0, 3.0]
}
