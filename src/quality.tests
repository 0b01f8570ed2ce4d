import ./signals { Sine, flat_except, is_within, signal, spectrum_of }
import ./units { decibels }

fn ratios_of(samples: [F64], length: Size, highest_order: Size) -> Ratios {
  ratios_in(spectrum_of(samples, length), highest_order)
}

fn ratios_in(spectrum: Spectrum, highest_order: Size) -> Ratios {
  found = tones.measure(spectrum, highest_order)
  floor = noise_floor(spectrum, found.split.noise)
  ratios(spectrum, found, tones.budget(spectrum, found.split), floor)
}

fn is_level(ratio: F64?, expected: F64, tolerance: F64) -> Bool {
  ratio is some(value) and is_within(decibels(value), expected, tolerance)
}

const tone = Sine { cycles: 0.0913 }

test "white noise is spread evenly, and a tone raises only the mean" {
  spectrum = spectrum_of(signal(50_000, [tone], noise: 0.1), 256)
  floor = noise_floor(spectrum, List.filled_by(120, i => i + 7)) else panic("there are noise bins")
  expect is_level(floor.median / (0.01 / 128.0), 0.0, 0.15) and floor.mean > 10.0 * floor.median
}

test "the ratios are those of the signal that was made" {
  sines = [
    tone,
    Sine { cycles: 2.0 * 0.0913, amplitude: 0.003 },
    Sine { cycles: 7.0 * 0.0913, amplitude: 0.004 },
  ]
  noise = 1e-3 / 2.0.sqrt()
  measured = ratios_of(signal(50_000, sines, offset: 5.0, noise), 1024, 7)

  // This is about 60 dB. The noise that's drawn is a little stronger than what was asked for.
  snr = decibels(0.5 / spectrum_of(signal(50_000, [], noise: noise), 1024).total_power())
  expect is_level(measured.full_band_snr, snr, 0.1)

  // The offset, the tone and six harmonics, of which two pairs overlap, take 90 of the 513 bins.
  expect is_level(measured.snr, snr + decibels(513.0 / 423.0), 0.1)
  expect is_level(measured.thd, decibels(25e-6), 0.1)
  expect is_level(measured.sinad, -decibels(26e-6), 0.1)
  expect is_level(measured.sfdr, -decibels(16e-6), 0.1)
}

test "another tone limits the SNR and the spurious-free range, but isn't distortion" {
  measured = ratios_of(signal(4096, [tone, Sine { cycles: 0.14, amplitude: 0.01 }]), 1024, 3)
  expect is_level(measured.snr, 40.0, 0.01) and is_level(measured.sfdr, 40.0, 0.01)
  expect measured.thd is some(thd) and thd < 1e-15
}

test "a ratio with nothing to measure is left out" {
  expect ratios_of(signal(1024, [], noise: 1.0), 256, 10) == Ratios {}
  expect ratios_of(signal(1024, [tone]), 256, 1).thd is none

  no_noise_bins = ratios_of(signal(1024, [tone]), 256, 200)
  expect no_noise_bins.snr is none and no_noise_bins.sinad is none and no_noise_bins.thd is not none
}

test "with no other peak, the spur is a tone's width of noise around its highest bin" {
  // The noise has 14 bins of 1 around its top. The tone's level leaves out the 1 under it.
  expect ratios_in(flat_except([(50, 10_001.0), (150, 36.0)]), 2).sfdr == 10_000.0 / 50.0
}

test "a peak that's split between a harmonic and the noise is one spur" {
  spectrum = flat_except([(50, 100_001.0), (107, 1000.0), (108, 987.0)])
  expect ratios_in(spectrum, 2).sfdr == 100_000.0 / 2000.0
}

test "the spur is the peak with the most power in its bins, though another has a higher level" {
  // The peak at 200 stands on bins of 3, and the one at 100 has the highest of all noise bins.
  shelf = List.filled_by(107, n => (150 + n, 3.0))
  spectrum = flat_except(shelf + [(30, 100_001.0), (100, 970.0), (200, 958.0)])
  expect tones.measure(spectrum, 1).others.map(peak => peak.top) == [100, 200]
  expect ratios_in(spectrum, 1).sfdr == 100_000.0 / 1000.0
}
