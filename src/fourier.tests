import random

// The definition, term by term.
fn plain_bin(values: [Complex], bin: Int) -> (F64, F64) {
  var re = 0.0, im = 0.0
  for n, value in values {
    angle = tau * F64(bin * n % values.size) / F64(values.size)
    re += value.re * angle.cos() + value.im * angle.sin()
    im += value.im * angle.cos() - value.re * angle.sin()
  }

  (re, im)
}

fn expect_plain_result(length: Size, bin_step: Size) {
  var rng = random.new(7)
  values = List.filled_by(length, _ => Complex { re: rng.normal(), im: rng.normal() })
  var transformed = copy values
  Transform(length).apply(edit transformed)
  tolerance = 1e-13 * F64(length).sqrt()
  for bin in 0..length by bin_step {
    (re, im) = plain_bin(values, bin)
    expect (transformed[bin].re - re).abs() < tolerance
    expect (transformed[bin].im - im).abs() < tolerance
  }
}

test "every short length agrees with the definition" { expect_plain_result(each(1..=70), 1) }

test "long transforms keep their precision" {
  expect_plain_result(each(1000, 4095, 4096, 4097, 10007), 397)
}

test "a power of two takes the faster way" { expect Transform(each(16, 4096)) is :radix2(_) }
