test "the limits are a level, a range or a word" {
  expect Rule.read("auto") == :guess
  expect Rule.read("none") == :given(Limits {})
  expect Rule.read("1.5") == :given(Limits { low: -1.5, high: 1.5 })
  expect Rule.read("0:4095") == :given(Limits { low: 0.0, high: 4095.0 })
  expect Rule.read(each("0", "-1", "5:0")) is none
}

test "a rule is written as it's read" {
  text = each("auto", "none", "-1.5:4095")
  expect Rule.read(text).map(rule => "{rule}") == text
}

test "a sample that reaches a limit is clipped" {
  limits = Limits { low: -1.0, high: 2.0 }
  expect limits.clips(each(-1.0, -7.0, 2.0, 2.5))
  expect not limits.clips(each(-0.999, 0.0, 1.999, F64.nan()))
}

test "an infinity is clipped even with no limits" {
  expect Limits {}.clips(each(F64.infinity(), -F64.infinity()))
}

test "a flat top or bottom is taken as a limit" {
  expect guess_limits([0.0, 3.0, 3.0, 3.0, -2.0]) == Limits { high: 3.0 }
  expect guess_limits([3.0, -2.0, -2.0, -2.0]) == Limits { low: -2.0 }
  expect guess_limits([F64.nan(), F64.infinity(), 3.0, 3.0, 3.0, 0.0]) == Limits { high: 3.0 }
}

test "a smooth peak, or a flat stretch between the extremes, isn't" {
  expect guess_limits([3.0, 3.0, 0.0, 0.0, 0.0, 3.0, -1.0]) == Limits {}
  expect guess_limits([3.0, 3.0, F64.nan(), 3.0, -1.0]) == Limits {}
  expect guess_limits([]) == Limits {}
}

test "limits that are given replace the guess" {
  expect Rule.given(Limits {}).limits_for([3.0, 3.0, 3.0]) == Limits {}
}
