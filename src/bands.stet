// Adds up the power in ranges of frequency.
import ./span
import ./units { Axis, Rate }

// In hertz.
pub data Band { low: F64, high: F64 }

pub Band is Shown {
  fn text(self) -> Text { "{@low}:{@high}" }
}

pub Band is FromText {
  misfit = "must be LOW:HIGH, in Hz, with 0 <= LOW < HIGH"

  fn read(text: Str) -> Band? {
    range = try span.parse(text)
    if range.low < 0.0 { none } else { Band { low: range.low, high: range.high } }
  }
}

// Nothing can be measured above half the rate.
pub fn all_fit(bands: [Band], rate: Rate) -> Bool { bands.all(band => band.high <= rate / 2.0) }

// A rate such as 33.3 isn't exact in a float, so a bin that's on an edge can come out below it, by
// less than this part of its frequency.
const edge_rounding = 4.0 * F64.epsilon()

// A bin on the edge between two bands is in the upper one. Nothing is above half the rate, so a
// band that ends there has the last bin too.
fn Band.has(self, axis: Axis, bin: Int) -> Bool {
  hertz = axis.hertz(F64(bin)) * (1.0 + edge_rounding)
  @low <= hertz and (hertz < @high or @high >= axis.nyquist())
}

pub fn Band.select(self, axis: Axis, bins: [Int]) -> List<Int> {
  bins.filter(bin => @has(axis, bin))
}

const max_octaves = 7

// An octave with fewer bins than this is narrower than a tone.
const min_octave_bins = 16.0

// Octaves down from half the rate, after one band for all that's below them.
pub fn octaves(axis: Axis) -> List<Band> {
  var bands = List<Band>(), high = axis.nyquist()
  while bands.size < max_octaves and high / 2.0 >= axis.hertz(min_octave_bins) {
    bands.push(Band { low: high / 2.0, high })
    high /= 2.0
  }

  bands.push(Band { low: 0.0, high })
  bands.reversed()
}
