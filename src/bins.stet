// Gives each frequency bin to just one of offset, tone, harmonic or noise.

// Where things are, in bins. The offset has the bins below `reach`, and a harmonic spreads that far
// to each side of its center. With no tone, `tone_first..tone_end` is empty.
pub data Layout {
  bin_count: Size,
  reach: Size,
  tone_first: Size = 0,
  tone_end: Size = 0,
  harmonic_centers: List<Size> = [],
}

// A harmonic is named by its index in `harmonic_centers`.
type Role = offset | tone | harmonic(Int) | noise

spec fn is_near_harmonic(layout: Layout, bin: Int) -> Bool {
  any center in layout.harmonic_centers { (center - bin).abs() <= layout.reach }
}

// The harmonic at `index` reaches the bin, no other is nearer, and no lower one is as near.
pub spec fn is_nearest_harmonic(centers: [Int], reach: Int, index: Int, bin: Int) -> Bool {
  0 <= index < centers.size
    and (centers[index] - bin).abs() <= reach
    and (every center in centers { (centers[index] - bin).abs() <= (center - bin).abs() })
    and every lower in 0..index { (centers[index] - bin).abs() < (centers[lower] - bin).abs() }
}

// The bin is neither the offset's nor the tone's.
spec fn is_left_over(layout: Layout, bin: Int) -> Bool {
  bin >= layout.reach and not (layout.tone_first <= bin < layout.tone_end)
}

// Where they overlap, the offset comes first, then the tone, and then the nearest harmonic. Of two
// that are equally near, the lower order has the bin.
fn Layout.role_of(self, bin: Size) -> Role {
  claim (result is :offset) == (bin < @reach)
  claim (result is :tone) == (bin >= @reach and @tone_first <= bin < @tone_end)
  claim if result is :noise { not is_near_harmonic(self, bin) }
  claim if result is :harmonic(index) { is_nearest_harmonic(@harmonic_centers, @reach, index, bin) }

  if bin < @reach { return :offset }
  if @tone_first <= bin < @tone_end { return :tone }
  nearest = @harmonic_centers.find_min_by(center => (center - bin).abs()) else return :noise
  if (@harmonic_centers[nearest] - bin).abs() <= @reach { :harmonic(nearest) } else { :noise }
}

// The bins that count toward each thing, in rising order. Only `split` makes one.
pub type Split {
  pub readonly offset: List<Int> = [],
  pub readonly tone: List<Int> = [],
  pub readonly harmonics: List<List<Int>>,
  pub readonly noise: List<Int> = [],
}

pub spec fn times_in(bins: [Int], bin: Int) -> Int { bins.count(each => each == bin) }

pub spec fn Split.times_counted(self, bin: Int) -> Int {
  times_in(@offset, bin)
    + times_in(@tone, bin)
    + @harmonics.sum(bins => times_in(bins, bin))
    + times_in(@noise, bin)
}

pub spec fn Split.size(self) -> Int {
  @offset.size + @tone.size + @harmonics.sum(bins => bins.size) + @noise.size
}

pub fn split(layout: Layout) -> Split {
  // Each bin counts exactly once, and nothing else counts at all.
  claim every bin: Int {
    result.times_counted(bin) == if 0 <= bin < layout.bin_count { 1 } else { 0 }
  }

  claim result.size() == layout.bin_count

  // No bin of the offset, the tone or a harmonic passes for noise.
  claim every bin in result.noise {
    bin >= layout.reach
      and not (layout.tone_first <= bin < layout.tone_end)
      and not is_near_harmonic(layout, bin)
  }

  // The offset, the tone and each harmonic get all of their own bins, and no others.
  claim result.harmonics.size == layout.harmonic_centers.size
  claim every bin in 0..layout.bin_count { result.offset.has(bin) == (bin < layout.reach) }
  claim every bin in 0..layout.bin_count {
    result.tone.has(bin) == (bin >= layout.reach and layout.tone_first <= bin < layout.tone_end)
  }

  claim every index, own in result.harmonics {
    every bin in 0..layout.bin_count {
      own.has(bin)
        == (is_left_over(layout, bin)
          and is_nearest_harmonic(layout.harmonic_centers, layout.reach, index, bin))
    }
  }

  var parts = Split { harmonics: List.filled(layout.harmonic_centers.size, List<Int>()) }
  for bin in 0..layout.bin_count {
    invariant parts.harmonics.size == layout.harmonic_centers.size
    invariant every other: Int {
      parts.times_counted(other) == if 0 <= other < bin { 1 } else { 0 }
    }

    invariant every other: Int {
      parts.offset.has(other) == (0 <= other < min(bin, layout.reach))
    }

    invariant every other: Int {
      parts.tone.has(other)
        == (layout.reach <= other < bin and layout.tone_first <= other < layout.tone_end)
    }

    invariant every index, own in parts.harmonics {
      every other: Int {
        own.has(other)
          == (other < bin
            and is_left_over(layout, other)
            and is_nearest_harmonic(layout.harmonic_centers, layout.reach, index, other))
      }
    }

    match layout.role_of(bin) {
      :offset => parts.offset.push(bin)
      :tone => parts.tone.push(bin)
      :harmonic(index) => parts.harmonics[index].push(bin)
      :noise => parts.noise.push(bin)
    }
  }

  parts
}
