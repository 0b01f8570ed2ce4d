// Subtracts one column's samples from another's.
import ./decimals

// A field's sample, and the word that it was read from.
pub data Reading { word: [u8], value: F64 }

// Numbers are subtracted as they're written. In floats, what's common to both would leave its
// rounding behind, and equal differences wouldn't make a flat top.
pub fn subtract(plus: Reading, minus: Reading) -> F64 {
  if plus.value.is_nan() or minus.value.is_nan() { return F64.nan() }

  // A word that isn't a number is inf by now. That's clipped, whatever the other one is.
  left = decimals.read(plus.word) else return F64.infinity()
  right = decimals.read(minus.word) else return F64.infinity()
  difference = left.minus(right)
  if difference == 0.0 { 0.0 } else { difference }  // A report would print -0 with its sign.
}
