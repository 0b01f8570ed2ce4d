// Signals for the tests of other modules.
import math { tau }
import random
import ./clipping { Limits }
import ./segments { Shape }
import ./welch { Method, Spectrum }
import ./window { Window }

// `cycles` is per sample, so it's the frequency divided by the rate.
pub data Sine { cycles: F64, amplitude: F64 = 1.0, phase: F64 = 1.0 }

// A sine at this bin, in a segment of `length` samples.
pub fn at_bin(position: F64, amplitude: F64 = 1.0, length: Size = 512) -> Sine {
  Sine { cycles: position / F64(length), amplitude }
}

pub type Exponent = Int where -90 <= it <= 90

// From 1e-90 to nearly 1e91 in size, with either sign.
pub fn any_offset(digits: i16, exponent: Exponent) -> F64 {
  size = (1.0 + F64(digits).abs() / 3641.0) * 10.0.powi(exponent)
  if digits < 0 { -size } else { size }
}

// `noise` is the RMS level of white noise.
pub fn signal(size: Size, sines: [Sine], offset: F64 = 0.0, noise: F64 = 0.0) -> List<F64> {
  var rng = random.new(1)
  List.filled_by(size, n => {
    tones =
      math.sum_of(sines, sine => sine.amplitude * (tau * sine.cycles * F64(n) + sine.phase).sin())
    offset + tones + noise * rng.normal()
  })
}

pub fn spectrum_of(samples: [F64], length: Size, window: Window = :blackman_harris7) -> Spectrum {
  welch.estimate(samples, Limits {}, Method { shape: Shape.overlapping(length, 50), window })
}

// A spectrum of one segment of 512 samples, whose bins are 1 apart from these.
pub fn flat_except(heights: [(Int, F64)]) -> Spectrum {
  var spectrum = spectrum_of(signal(512, []), 512)
  spectrum.power = List.filled(257, 1.0)
  for (bin, height) in heights { spectrum.power[bin] = height }
  spectrum
}

pub const spreadsheet_errors: List<Text> = [
  "#N/A", "#DIV/0!", "#VALUE!", "#REF!", "#NAME?", "#NUM!", "#NULL!",
]

pub fn is_within(actual: F64, expected: F64, tolerance: F64) -> Bool {
  (actual - expected).abs() <= tolerance
}
