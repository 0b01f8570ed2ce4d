import ./segments { Shape }
import ./signals { Sine, signal }
import ./welch { Method }
import ./window { Window }

type Length = Size where 16 <= it <= 200
type Order = Int where 1 <= it <= 16

// A record is either refused, or gets a report in which every figure is a number.
fn expect_sound_report(samples: [F64], length: Length, window: Window, highest_order: Order) {
  method = Method { shape: Shape.overlapping(length, 50), window }
  rate = each(1e-30, 44100.0, 1e30)
  settings = Settings { rate, method, clip: :given(clipping.Limits {}), highest_order, bands: [] }
  survey = analysis.survey(samples, settings.clip)
  found = analysis.analyze(samples, survey.limits, settings) catch _ {
    expect samples.any(sample => sample != 0.0 and not (1e-100 <= sample.abs() <= 1e100))
    return
  }

  // In decibels a NaN would be written as "inf", so the text alone can't show one.
  ratios = found.ratios
  for ratio in [ratios.snr, ratios.full_band_snr, ratios.thd, ratios.sinad, ratios.sfdr] {
    expect (ratio else 0.0) >= 0.0
  }

  expect found.spectrum.power.all(power => power >= 0.0 and power.is_finite())
  text = render(survey, found, settings).lower_ascii()
  expect not text.contains("nan") and not text.contains("infinity")
}

test "any repeating pattern is reported or refused" (
  first: F64,
  rest: List<F64>,
  length: Length,
  window: Window,
  highest_order: Order,
) {
  pattern = [first] + rest
  samples = List.filled_by(2 * length, n => pattern[n % pattern.size])
  expect_sound_report(samples, length, window, highest_order)
}

test "a tone of any frequency and size is reported" (
  part: u8,
  length: Length,
  window: Window,
  highest_order: Order,
) {
  sine = Sine { cycles: F64(part) / 510.0, amplitude: each(1e-99, 1.0, 1e99) }
  expect_sound_report(signal(2 * length, [sine]), length, window, highest_order)
}

test "a record whose one large sample is tapered away is still reported" {
  // The Hann window gives its first sample no weight, so the power is barely above 0.
  var samples = List.filled(120, 0.0)
  samples[0] = -1.0
  samples[118] = each(-7.253774964685857e-159, 1e-140, 1e-150, 1e-160)
  expect_sound_report(samples, 60, :hann, 1)
}
