import math { tau }

test "harmonics fold at half the rate, and again at zero" {
  harmonics = locate(21.0, 100, 8)
  expect harmonics.map(harmonic => harmonic.order) == [2, 3, 4, 5, 6, 7, 8]
  expect harmonics.map(harmonic => harmonic.bin) == [42, 37, 16, 5, 26, 47, 32]
  expect harmonics.filter(harmonic => not harmonic.is_folded).size == 1
}

test "half the rate belongs to the last bin" {
  expect locate(25.0, 100, 2) == [Harmonic { order: 2, position: 50.0, bin: 50, is_folded: false }]
  expect locate(25.25, 101, 2)[0].bin == 50
}

expect locate(21.0, 100, 1).is_empty()

type Length = Size where 16 <= it <= 5000

test "a folded harmonic has the same samples as the real one" (length: Length, part: u16) {
  fundamental = F64(length) / 2.0 * F64(part) / 65535.0
  for harmonic in locate(fundamental, length, 16) {
    expect 0.0 <= harmonic.position <= F64(length) / 2.0
    expect (F64(harmonic.bin) - harmonic.position).abs() <= 0.5
    for n in 1..4 {
      real = (tau * F64(harmonic.order * n) * fundamental / F64(length)).cos()
      folded = (tau * F64(n) * harmonic.position / F64(length)).cos()
      expect (real - folded).abs() < 1e-9
    }
  }
}
