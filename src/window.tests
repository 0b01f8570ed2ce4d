import ./signals { at_bin, signal, spectrum_of }
import ./tones

test "a window rises from about 0 to 1 in the middle, and falls back the same way" {
  weights = each(Window.all).weights(16)
  expect weights[0].abs() < 1e-4 and (weights[8] - 1.0).abs() < 1e-12
  for n in 1..=8 {
    expect weights[n - 1] < weights[n] and (weights[n] - weights[16 - n]).abs() < 1e-12
  }
}

test "a window's stated leakage is about the worst that it has" {
  window = each(Window.all)
  spectrum = spectrum_of(signal(2048, [at_bin(128.5)]), 512, window)
  budget = tones.budget(spectrum, tones.measure(spectrum, 1).split)
  expect 0.5 * window.leakage < budget.noise.power / budget.tone.power <= window.leakage
}
