// Gives each frequency bin to just one of offset, tone, harmonic or noise.

// Where things are, in bins. The offset has the bins below `reach`, and a harmonic spreads that far
// to each side of its center. With no tone, `tone_first..tone_end` is empty.
pub data Layout {
  bin_count: Size,
  reach: Size,
  tone_first: Size = 0,
  tone_end: Size = 0,
  harmonic_centers: List<Size> = [],
}

// A harmonic is named by its index in `harmonic_centers`.
type Role = offset | tone | harmonic(Int) | noise

spec fn is_near_harmonic(layout: Layout, bin: Int) -> Bool {
  any center in layout.harmonic_centers { (center - bin).abs() <= layout.reach }
}

// Where they overlap, the offset comes first, then the tone, and then the nearest harmonic. Of two
// that are equally near, the lower order has the bin.
fn Layout.role_of(self, bin: Size) -> Role {
  claim (result is :offset) == (bin < @reach)
  claim (result is :tone) == (bin >= @reach and @tone_first <= bin < @tone_end)
  claim if result is :noise { not is_near_harmonic(self, bin) }
  claim if result is :harmonic(index) {
    0 <= index < @harmonic_centers.size and (@harmonic_centers[index] - bin).abs() <= @reach
  }

  if bin < @reach { return :offset }
  if @tone_first <= bin < @tone_end { return :tone }
  nearest = @harmonic_centers.find_min_by(center => (center - bin).abs()) else return :noise
  if (@harmonic_centers[nearest] - bin).abs() <= @reach { :harmonic(nearest) } else { :noise }
}

// The bins that count toward each thing, in rising order. Only `split` makes one.
pub type Split {
  pub readonly offset: List<Int> = [],
  pub readonly tone: List<Int> = [],
  pub readonly harmonics: List<List<Int>>,
  pub readonly noise: List<Int> = [],
}

spec fn times_in(bins: [Int], bin: Int) -> Int { bins.count(each => each == bin) }

pub spec fn Split.times_counted(self, bin: Int) -> Int {
  times_in(@offset, bin)
    + times_in(@tone, bin)
    + @harmonics.sum(bins => times_in(bins, bin))
    + times_in(@noise, bin)
}

pub fn split(layout: Layout) -> Split {
  // Each bin counts exactly once, and nothing else counts at all.
  claim every bin: Int {
    result.times_counted(bin) == if 0 <= bin < layout.bin_count { 1 } else { 0 }
  }

  // No bin of the offset, the tone or a harmonic passes for noise.
  claim every bin in result.noise {
    bin >= layout.reach
      and not (layout.tone_first <= bin < layout.tone_end)
      and not is_near_harmonic(layout, bin)
  }

  var parts = Split { harmonics: List.filled(layout.harmonic_centers.size, List<Int>()) }
  for bin in 0..layout.bin_count {
    invariant parts.harmonics.size == layout.harmonic_centers.size
    invariant every other: Int {
      parts.times_counted(other) == if 0 <= other < bin { 1 } else { 0 }
    }

    match layout.role_of(bin) {
      :offset => parts.offset.push(bin)
      :tone => parts.tone.push(bin)
      :harmonic(index) => parts.harmonics[index].push(bin)
      :noise => parts.noise.push(bin)
    }
  }

  parts
}
