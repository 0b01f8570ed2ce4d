fn difference(later: Str, earlier: Str) -> F64? { (try read(later)).minus(try read(earlier)) }

test "times are subtracted as they're written, to 36 digits" {
  expect difference("0.3", "0.1") == 0.2
  expect difference("-49.67", "-50") == 0.33
  expect difference("+.5", "-1.25E+1") == 13.0
  expect difference("2.", "3") == -1.0
  expect difference("1.0", "10e-1") == 0.0
  expect difference("1799244920.000000003", "1799244920.000000001") == 2e-9
  expect difference("1799244920000000003", "1799244920000000001") == 2.0
  expect difference("1e300", "1e-300") == 1e300
  expect difference("1e-300", "0") == 1e-300
  expect difference("0e99999999999999999999", "-1") == 1.0
  expect difference("1", "1e-99999999999999999999") == 1.0
  expect difference("1e-99999999999999999999", "0") == 0.0
  expect difference("1e308", "-1e308") == F64.infinity()
  expect difference("1.00000000000000000000000000000000001", "1") == 1e-35
  expect difference("1.000000000000000000000000000000000009", "1") == 0.0
  expect difference("0.000000000000000000000000000000000000000012", "1e-41") == 2e-42
}

expect read(each("", "nan", "inf", "NA", "1e999", "12:30", "1,5", "1s", ".", "-")) is none

test "a difference is exact, however the two numbers are written" (a: i32, b: i32, scale: i8) {
  expect difference("{a}000e{Int(scale) - 3}", "{b}.0e{scale}")
    == "{Int(a) - Int(b)}e{scale}".to_float()
}

test "any finite float is read at its value" (number: F64) {
  expect difference("{number}", "0") == if number.is_finite() { number } else { none }
}

test "a product is that of the numbers as they print" {
  expect product(0.1, 1.5) == 0.15
  expect product(1.1, 1.01) == 1.111
  expect product(864000000125.0, 1e-6) == 864000.000125
  expect product(1e300, 1e30) == F64.infinity()
  expect product(F64.infinity(), 1e-9) == F64.infinity()
}

test "rounding keeps so many digits, and a tie goes to the even one" {
  expect round(47999.96, 6) == 48000.0
  expect round(2999.994, 6) == 2999.99
  expect round(976.5625, 6) == 976.562
  expect round(1.000015, 6) == 1.00002
  expect round(0.25, 6) == 0.25
  expect round(1234567e9, 6) == 123457e10
}
