const limits = Limits { low: -1.0, high: 1.0 }
const half_overlap = Shape { length: 4, hop: 2 }

// In a sketch, "." is a good sample, "_" a missing one, and "^" and "v" are clipped.
fn samples_of(sketch: Str) -> List<F64> {
  sketch.bytes.map(mark => match mark {
    '_' => F64.nan()
    '^' => 1.0
    'v' => -1.0
    else => 0.5
  })
}

test "the overlap is rounded down, so segments always move on" {
  expect Shape.overlapping(4096, 50).hop == 2048
  expect Shape.overlapping(17, 50).hop == 9
  expect Shape.overlapping(16, 99).hop == 1
  expect Shape.overlapping(16, 0).hop == 16
}

test "segments overlap, and a short tail is left over" {
  starts = place(samples_of("........."), limits, half_overlap)
  expect starts == [0, 2, 4] and count_covered(starts, 4) == 8
}

test "segments begin afresh after a gap or a clipped sample" {
  starts = place(samples_of("...._......^...v...."), limits, half_overlap)
  expect starts == [0, 5, 7, 16] and count_covered(starts, 4) == 14
}

test "one segment is enough, and less is refused" {
  expect place(samples_of("...."), limits, half_overlap) == [0]
  expect place(samples_of("..."), limits, half_overlap) fails :too_short(3, 4)
  expect place([], limits, half_overlap) fails :too_short(0, 4)
  expect place(samples_of("..._...^..."), limits, half_overlap) fails :no_clean_stretch(4)
}

test "missing samples that were left out count toward the record's length" {
  expect place(samples_of("._"), limits, half_overlap, omitted: 1) fails :too_short(3, 4)
  expect place(samples_of("._"), limits, half_overlap, omitted: 2) fails :no_clean_stretch(4)
}

test "the count is the sum of Welch's count for each stretch" (
  stretches: List<u8>,
  overlap: Percent,
) {
  shape = Shape.overlapping(10, overlap)
  sketch = stretches.map(size => ".".repeat(size)).join("_")
  expected = stretches.sum(size => if size < 10 { 0 } else { (Int(size) - 10) / shape.hop + 1 })
  if expected == 0 {
    expect place(samples_of(sketch), limits, shape) fails _
  } else {
    expect place(samples_of(sketch), limits, shape).size == expected
  }
}
