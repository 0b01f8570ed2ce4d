import ./signals { Sine, at_bin, flat_except, is_within, signal, spectrum_of }
import ./window { Window }

fn tones_of(sines: [Sine], highest_order: Size) -> Tones {
  measure(spectrum_of(signal(4096, sines, noise: 1e-7), 1024), highest_order)
}

fn clarities(tones: Tones) -> List<Clarity> { tones.overtones.map(overtone => overtone.clarity) }

test "harmonics are measured where they fold back" {
  tone = 217.3
  tones = tones_of(
    [
      at_bin(tone, length: 1024),
      at_bin(2.0 * tone, 0.1, length: 1024),
      at_bin(3.0 * tone, 0.01, length: 1024),
      at_bin(5.0 * tone, 0.001, length: 1024),
    ],
    5,
  )
  expect clarities(tones) == [:clear, :clear, :no_peak, :clear] and tones.others.is_empty()
  for (index, position, power) in [(0, 434.6, 5e-3), (1, 372.1, 5e-5), (3, 62.5, 5e-7)] {
    expect is_within(tones.overtones[index].harmonic.position, position, 1e-4)
    expect is_within(tones.overtones[index].share.power / power, 1.0, 1e-3)
  }
}

test "a tone that isn't a harmonic is listed, and its bins count as noise" {
  tones = tones_of(
    [
      at_bin(100.0, length: 1024),
      at_bin(150.0, 0.1, length: 1024),
      at_bin(400.0, 0.2, length: 1024),
    ],
    3,
  )
  expect tones.others.map(peak => peak.top) == [400, 150]
  expect tones.split.noise.has(150) and tones.split.noise.has(400)
}

test "at a quarter of the rate, harmonics land on the tone, the offset and each other" {
  tones = tones_of([at_bin(256.0, length: 1024)], 6)
  expect clarities(tones)[1..] == [:hidden, :hidden, :hidden, :hidden]
  expect tones.overtones.all(overtone => overtone.share.power < 1e-12)
}

test "a harmonic is crowded by a close harmonic or another tone" {
  expect clarities(tones_of([at_bin(203.0, length: 1024)], 3)) == [:crowded, :crowded]
  tones = tones_of([at_bin(100.0, length: 1024), at_bin(205.0, 0.1, length: 1024)], 2)
  expect clarities(tones) == [:crowded] and tones.others.map(peak => peak.top) == [205]
}

type Length = Size where 16 <= it <= 300

test "the four shares add up to the whole spectrum" (length: Length, part: u8, taper: Window) {
  cycles = F64(part) / 510.0
  sines = [Sine { cycles }, Sine { cycles: 3.0 * cycles, amplitude: 0.3 }]
  spectrum = spectrum_of(signal(2 * length, sines, offset: 0.5, noise: 0.01), length, taper)
  parts = budget(spectrum, measure(spectrum, 10).split)
  shares = [parts.offset, parts.tone, parts.harmonics, parts.noise]
  expect shares.sum(share => share.bin_count) == length / 2 + 1
  expect is_within(math.sum_of(shares, share => share.power), spectrum.total_power(), 1e-12)
}

// The tone is at bin 50, so its second harmonic has the bins from 93 to 107.
fn second_harmonic(heights: [(Int, F64)]) -> Tones {
  measure(flat_except([(50, 1e9)] + heights), 2)
}

test "a peak within two bins of a harmonic's place is that harmonic" {
  near = second_harmonic([(each(98, 102), 1e3)])
  expect clarities(near) == [:clear] and near.others.is_empty()
  further = second_harmonic([(each(97, 103), 1e3)])
  expect clarities(further) == [:crowded] and further.others.size == 1
}

test "a harmonic is crowded once another tone gives it a tenth of its power" {
  // Of the harmonic's bins, the other tone's peak has just the last, or just the first.
  (other, edge) = each((113, 107), (86, 93))
  (height, expected) = each((105.0, Clarity.clear), (120.0, Clarity.crowded))
  heights = [(100, 1e3), (other, 1e3), (edge, height)]
  expect clarities(second_harmonic(heights)) == [expected]
}

type Divisor = Int where 3 <= it <= 12
type Detuning = Int where -12 <= it <= 12
type Order = Int where 2 <= it <= 10

// Near a simple fraction of the rate, harmonics fold onto each other and onto the spectrum's ends.
test "a harmonic with no remark of an overlap reads its own power, and no other's" (
  divisor: Divisor,
  quarter_bins: Detuning,
  order: Order,
  phase: u8,
  highest_order: Order,
) {
  tone = 1024.0 / F64(divisor) + F64(quarter_bins) / 4.0
  present = min(order, highest_order)
  harmonic = Sine { ..at_bin(F64(present) * tone, 0.01, length: 1024), phase: F64(phase) }
  for overtone in tones_of([at_bin(tone, length: 1024), harmonic], highest_order).overtones {
    if overtone.clarity is :crowded | :hidden { continue }
    is_present = overtone.harmonic.order == present
    expect is_within(overtone.share.power, if is_present { 5e-5 } else { 0.0 }, 5e-8)
    expect (overtone.clarity == :clear) == is_present
  }
}
