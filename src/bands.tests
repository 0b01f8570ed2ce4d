const axis = Axis { rate: 160.0, length: 16 }

fn all_bins(length: Size) -> List<Int> { List.filled_by(length / 2 + 1, bin => bin) }

expect Band.read("20:2e4") == Band { low: 20.0, high: 20000.0 }
expect Band.read(each("-1:5", "5:5", "5")) is none

test "a band has the bin on its lower edge, and not the one on its upper edge" {
  expect Band { low: 10.0, high: 30.0 }.select(axis, all_bins(16)) == [1, 2]
  expect Band { low: 11.0, high: 19.0 }.select(axis, all_bins(16)).is_empty()
}

test "a band that ends at half the rate has the last bin" {
  expect Band { low: 65.0, high: 80.0 }.select(axis, all_bins(16)) == [7, 8]
}

test "there are fewer octaves in a short segment" {
  expect octaves(Axis { rate: 128.0, length: 128 }).map(band => "{band}")
    == ["0:16", "16:32", "32:64"]
  expect octaves(Axis { rate: 128.0, length: 65536 }).size == 8
}

type Length = Size where 16 <= it <= 5000

test "the octaves have each bin once" (length: Length) {
  scale = Axis { rate: each(0.1, 44100.0, 1e9 / 3.0), length }
  expect octaves(scale).flat_map(band => band.select(scale, all_bins(length))) == all_bins(length)
}

type Millihertz = Int where 1 <= it <= 100_000

test "a band has the bins that exact arithmetic gives it" (
  length: Length,
  width: Millihertz,
  from: u16,
  span: u16,
  is_just_above: Bool,
) {
  // Each number is the float that's nearest to a decimal, as it is when it's read from an option.
  scale = Axis { rate: F64(width * length) / 1e3, length }
  low = Int(from) % (length / 2) * width * 1000 + if is_just_above { 1 } else { 0 }
  high = min(low + (Int(span) % 8 + 1) * width * 1000, width * length * 500)
  expected = all_bins(length).filter(bin => {
    microhertz = bin * width * 1000
    low <= microhertz and (microhertz < high or high == width * length * 500)
  })

  band = Band { low: F64(low) / 1e6, high: F64(high) / 1e6 }
  expect band.select(scale, all_bins(length)) == expected
}
