// Works out where a tone's harmonics appear.

// `position` is in bins, after folding, and `bin` is the nearest one that there is.
pub data Harmonic { order: Int, position: F64, bin: Int, is_folded: Bool }

// Sampling can't tell a frequency from its negative, or from one that's a whole rate away. In bins,
// the rate is the segment's length.
fn fold(position: F64, length: Size) -> F64 {
  wrapped = position.floor_mod(F64(length))
  min(wrapped, F64(length) - wrapped)
}

// Lists the harmonics from the second to `highest_order`, for a tone at `fundamental` bins.
pub fn locate(fundamental: F64, length: Size, highest_order: Size) -> List<Harmonic> {
  claim result.size == max(highest_order - 1, 0)
  claim every i, harmonic in result { harmonic.order == i + 2 and harmonic.bin <= length / 2 }

  var harmonics = List<Harmonic>()
  for order in 2..=highest_order {
    unfolded = F64(order) * fundamental
    position = fold(unfolded, length)
    nearest = position.round().to_int() else panic("a tone's position is finite")

    // With an odd length, half the rate lies half a bin past the last bin.
    bin = min(nearest, length / 2)
    harmonics.push(Harmonic { order, position, bin, is_folded: unfolded > F64(length) / 2.0 })
  }

  harmonics
}
