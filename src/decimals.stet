// Arithmetic on numbers as they're written. In floats, a time since 1970 loses its nanoseconds, and
// a step of exactly 1.5 times another can come out on either side of that.
import decimal

// `digits` times ten to the `exponent`.
pub type Number { digits: i128, exponent: Int }

// A number keeps its first 36 digits, so that an i128 holds the difference of any two.
const lowest_of_36_digits: i128 = 100_000_000_000_000_000_000_000_000_000_000_000

fn Number.has_room(self) -> Bool { @digits.abs() < lowest_of_36_digits }

fn Number.drop_digit(edit self) {
  @digits /= 10
  @exponent += 1
}

// Accepts just the words that are finite floats. A call would add 1% to a run with --time.
pub inline fn read(word: [u8]) -> Number? {
  if word.to_float() is none { return none }
  written = try decimal.split(try word.utf8())
  var number = Number { digits: 0, exponent: written.scale() }
  for part in [written.whole, written.fraction] {
    for digit in part.bytes {
      if number.has_room() {
        number.digits = 10 * number.digits + i128(digit - '0')
      } else {
        number.exponent += 1
      }
    }
  }

  if written.is_negative { number.digits = -number.digits }
  number
}

fn to_float(number: Number) -> F64 {
  var short = number
  while short.digits.abs() > Int.max_value() { short.drop_digit() }
  F64.from_decimal(Int(short.digits), short.exponent)
}

// Subtracts first, and only then rounds to a float.
pub fn Number.minus(self, other: Number) -> F64 {
  if @exponent < other.exponent { return -other.minus(self) }
  if @digits == 0 { return -to_float(other) }

  var coarse = self, fine = other
  while fine.exponent < coarse.exponent and fine.digits != 0 {
    if coarse.has_room() {
      coarse = Number { digits: 10 * coarse.digits, exponent: coarse.exponent - 1 }
    } else {
      fine.drop_digit()
    }
  }

  to_float(Number { ..coarse, digits: coarse.digits - fine.digits })
}

// Multiplies the numbers that two floats print as.
pub fn product(a: F64, b: F64) -> F64 {
  (some(left), some(right)) = (a.decimal_digits(), b.decimal_digits()) else return a * b
  to_float(Number { digits: i128(left.0) * right.0, exponent: left.1 + right.1 })
}

// Rounds the number that a float prints as. A tie goes to the even digit.
pub fn round(number: F64, significant_digits: Size) -> F64 {
  (digits, exponent) = number.decimal_digits() else return number
  excess = max("{digits.abs()}".size - significant_digits, 0)
  kept = digits.mul_div(1, 10.pow(excess), :half_even) else panic("dividing can't overflow")
  F64.from_decimal(kept, exponent + excess)
}
