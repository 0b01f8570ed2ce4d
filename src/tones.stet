// Measures the main tone, its harmonics and whatever else a spectrum holds.
import math
import ./bins { Layout, Split }
import ./harmonics { Harmonic }
import ./peaks { Peak }
import ./welch { Spectrum }

// Some bins, and the power in them. Only `share_of` makes one, so `members` are the very bins that
// were added up.
pub type Share {
  pub readonly members: ProofOnly<List<Int>>,
  pub readonly bin_count: Int,
  pub readonly power: F64,
}
  claim @bin_count == @members.size

fn power_in(spectrum: Spectrum, members: [Int]) -> F64 {
  math.sum_of(members, bin => spectrum.power[bin])
}

pub fn share_of(spectrum: Spectrum, members: [Int]) -> Share {
  claim result.members == members
  claim identical(result.power, power_in(spectrum, members))

  power = power_in(spectrum, members)
  Share { members: proof_only(members), bin_count: members.size, power }
}

// How far a harmonic's power can be trusted.
pub table Clarity | remark: Str {
  clear           | ""
  no_peak         | "no clear peak"
  crowded         | "overlaps something else"
  hidden          | "hidden by the offset, the tone or a lower harmonic"
}

pub data Overtone { harmonic: Harmonic, share: Share, clarity: Clarity }

// `others` are the peaks that are neither the main tone nor one of its harmonics, strongest first.
// `runner_up` is the peak whose bins hold the most power, apart from the main tone.
pub data Tones {
  main: Peak?,
  runner_up: Peak?,
  overtones: List<Overtone>,
  others: List<Peak>,
  split: Split,
}

// Noise can move a weak peak's top by about this many bins.
const top_tolerance = 2

// Another tone is worth a remark if it gives a harmonic's bins more than this part of their power.
const intrusion = 0.1

fn is_at(peak: Peak, harmonic: Harmonic) -> Bool {
  (peak.top - harmonic.bin).abs() <= top_tolerance
}

fn clarity(
  spectrum: Spectrum,
  found: [Peak],
  located: [Harmonic],
  harmonic: Harmonic,
  own: [Int],
) -> Clarity {
  if not own.has(harmonic.bin) { return :hidden }

  // It has lost bins to a neighbor, or they're past half the rate, where its mirror image is.
  reach = spectrum.method.window.reach()
  if own.size < 2 * reach + 1 { return :crowded }

  // The lower order wins a tie, so it can have all of its bins while another harmonic lies in them.
  if located.any(
    other => other.order != harmonic.order and (other.bin - harmonic.bin).abs() <= 2 * reach
  ) {
    return :crowded
  }

  strangers = found.filter(peak => not is_at(peak, harmonic))
  borrowed = own.filter(bin => strangers.any(peak => peak.first <= bin < peak.end))
  if share_of(spectrum, borrowed).power > intrusion * share_of(spectrum, own).power {
    return :crowded
  }

  if found.any(peak => is_at(peak, harmonic)) { :clear } else { :no_peak }
}

pub fn measure(spectrum: Spectrum, highest_order: Size) -> Tones {
  claim every bin: Int {
    result.split.times_counted(bin) == if 0 <= bin < spectrum.power.size { 1 } else { 0 }
  }

  claim result.split.size() == spectrum.power.size

  // The main tone is the strongest peak. It has all of that peak's bins, whatever harmonic is
  // there.
  claim identical(result.main, peaks.find(spectrum).first())
  claim every bin in 0..spectrum.power.size {
    result.split.tone.has(bin)
      == (result.main is some(tone)
        and peaks.is_own_bin(spectrum, peaks.find(spectrum), tone.top, bin))
  }

  claim every bin in 0..spectrum.power.size {
    result.split.offset.has(bin) == (bin < spectrum.method.window.reach())
  }

  // Each harmonic is measured where it was located, in the bins that are left around that place.
  claim if result.main is some(tone) {
    identical(
      result.overtones.map(overtone => overtone.harmonic),
      harmonics.locate(tone.position, spectrum.length(), highest_order),
    )
  } else {
    result.overtones.size == 0
  }

  claim result.overtones.size == result.split.harmonics.size
  claim every index, overtone in result.overtones {
    overtone.share.members == result.split.harmonics[index]
  }

  claim every index, overtone in result.overtones {
    centers = result.overtones.map(each => each.harmonic.bin)
    every bin in 0..spectrum.power.size {
      overtone.share.members.has(bin)
        == (not result.split.offset.has(bin)
          and not result.split.tone.has(bin)
          and bins.is_nearest_harmonic(centers, spectrum.method.window.reach(), index, bin))
    }
  }

  bare = Layout { bin_count: spectrum.power.size, reach: spectrum.method.window.reach() }
  found = peaks.find(spectrum)
  tone = found.first() else return Tones {
    main: none,
    runner_up: none,
    overtones: [],
    others: [],
    split: bins.split(bare),
  }

  located = harmonics.locate(tone.position, spectrum.length(), highest_order)
  split = bins.split(Layout {
    ..bare,
    tone_first: tone.first,
    tone_end: tone.end,
    harmonic_centers: located.map(harmonic => harmonic.bin),
  })

  overtones = List.filled_by(located.size, i => Overtone {
    harmonic: located[i],
    share: share_of(spectrum, split.harmonics[i]),
    clarity: clarity(spectrum, found, located, located[i], split.harmonics[i]),
  })

  others = found[1..].filter(peak => not located.any(harmonic => is_at(peak, harmonic)))
  runner_up = found[1..].max_by(peak => peak.power)
  Tones { main: tone, runner_up, overtones, others, split }
}

// Where the power goes.
pub data Budget { offset: Share, tone: Share, harmonics: Share, noise: Share }

pub spec fn Budget.times_counted(self, bin: Int) -> Int {
  bins.times_in(@offset.members, bin)
    + bins.times_in(@tone.members, bin)
    + bins.times_in(@harmonics.members, bin)
    + bins.times_in(@noise.members, bin)
}

pub spec fn Budget.bin_count(self) -> Int {
  @offset.bin_count + @tone.bin_count + @harmonics.bin_count + @noise.bin_count
}

// Joining the harmonics' lists of bins keeps each bin as often as it was there.
proof fn joining_keeps_bins(lists: [List<Int>]) {
  claim lists.flat_map(members => members).size == lists.sum(members => members.size)
  claim every bin: Int {
    bins.times_in(lists.flat_map(members => members), bin)
      == lists.sum(members => bins.times_in(members, bin))
  }

  if lists.size > 0 { joining_keeps_bins(lists[..lists.size - 1]) }
}

pub fn budget(spectrum: Spectrum, split: Split) -> Budget {
  // No bin is lost or repeated on the way from the split, and no two shares change places.
  claim every bin: Int { result.times_counted(bin) == split.times_counted(bin) }
  claim result.bin_count() == split.size()
  claim result.offset.members == split.offset
  claim result.tone.members == split.tone
  claim result.noise.members == split.noise

  proof joining_keeps_bins(split.harmonics)
  Budget {
    offset: share_of(spectrum, split.offset),
    tone: share_of(spectrum, split.tone),
    harmonics: share_of(spectrum, split.harmonics.flat_map(members => members)),
    noise: share_of(spectrum, split.noise),
  }
}
