// Signals for the tests of other modules.
import math { tau }
import random
import ./clipping { Limits }
import ./segments { Shape }
import ./welch { Method, Spectrum }
import ./window { Window }

// `cycles` is per sample, so it's the frequency divided by the rate.
pub data Sine { cycles: F64, amplitude: F64 = 1.0, phase: F64 = 1.0 }

// `noise` is the RMS level of white noise.
pub fn signal(size: Size, sines: [Sine], offset: F64 = 0.0, noise: F64 = 0.0) -> List<F64> {
  var rng = random.new(1)
  List.filled_by(size, n => {
    tones =
      math.sum_of(sines, sine => sine.amplitude * (tau * sine.cycles * F64(n) + sine.phase).sin())
    offset + tones + noise * rng.normal()
  })
}

pub fn spectrum_of(samples: [F64], length: Size, window: Window = :blackman_harris7) -> Spectrum {
  welch.estimate(samples, Limits {}, Method { shape: Shape.overlapping(length, 50), window })
}

// A spectrum of one segment of 512 samples, whose bins are 1 apart from these.
pub fn flat_except(heights: [(Int, F64)]) -> Spectrum {
  var spectrum = spectrum_of(signal(512, []), 512)
  spectrum.power = List.filled(257, 1.0)
  for (bin, height) in heights { spectrum.power[bin] = height }
  spectrum
}

pub const spreadsheet_errors: List<Text> = [
  "#N/A", "#DIV/0!", "#VALUE!", "#REF!", "#NAME?", "#NUM!", "#NULL!",
]

pub fn is_within(actual: F64, expected: F64, tolerance: F64) -> Bool {
  (actual - expected).abs() <= tolerance
}
