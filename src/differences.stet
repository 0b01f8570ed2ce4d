// Subtracts one column's samples from another's.
import ./decimals

// One thing for each of the two columns: `plus` is --column's, and `minus` is --minus's.
pub data Pair<T> { plus: T, minus: T }

// A field's sample, and the word that it was read from.
pub data Reading { word: [u8], value: F64 }

// Numbers are subtracted as they're written. In floats, what's common to both would leave its
// rounding behind.
pub fn subtract(plus: Reading, minus: Reading) -> F64 {
  claim if plus.value.is_nan() or minus.value.is_nan() {
    result.is_nan()
  } else if decimals.read(plus.word) is some(left) and decimals.read(minus.word) is some(right) {
    result == left.minus(right) or identical(result, left.minus(right))
  } else {
    result == F64.infinity()
  }

  if plus.value.is_nan() or minus.value.is_nan() { return F64.nan() }

  // A word that isn't a number is inf by now. That's clipped, whatever the other one is.
  left = decimals.read(plus.word) else return F64.infinity()
  right = decimals.read(minus.word) else return F64.infinity()
  difference = left.minus(right)
  if difference == 0.0 { 0.0 } else { difference }  // A report would print -0 with its sign.
}
