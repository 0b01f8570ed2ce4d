// The discrete Fourier transform of any length, in n log n time.
import math { pi, tau }

pub data Complex { re: F64 = 0.0, im: F64 = 0.0 }

fn Complex.at_angle(angle: F64) -> Complex { Complex { re: angle.cos(), im: angle.sin() } }
fn Complex.plus(self, z: Complex) -> Complex { Complex { re: @re + z.re, im: @im + z.im } }
pub fn Complex.minus(self, z: Complex) -> Complex { Complex { re: @re - z.re, im: @im - z.im } }
fn Complex.scaled(self, by: F64) -> Complex { Complex { re: @re * by, im: @im * by } }
fn Complex.conjugate(self) -> Complex { Complex { re: @re, im: -@im } }
pub fn Complex.squared_magnitude(self) -> F64 { @re * @re + @im * @im }

fn Complex.times(self, z: Complex) -> Complex {
  Complex { re: @re * z.re - @im * z.im, im: @re * z.im + @im * z.re }
}

// The tables for a transform whose size is a power of two.
type Radix2 { reversed: List<Int>, twiddles: List<Complex> }

fn Radix2.at_least(length: Size) -> Radix2 {
  var size = 1
  while size < length { size *= 2 }
  var reversed = List.filled(size, 0)
  for i in 1..size { reversed[i] = reversed[i / 2] / 2 + (i % 2) * (size / 2) }
  twiddles = List.filled_by(size / 2, k => Complex.at_angle(-tau * F64(k) / F64(size)))
  Radix2 { reversed, twiddles }
}

fn Radix2.size(self) -> Size { @reversed.size }

fn Radix2.apply(self, edit values: [Complex]) {
  require values.size == @size()

  for i, j in @reversed {
    if i < j { values.swap(i, j) }
  }

  var half = 1
  while half < values.size {
    stride = values.size / (2 * half)
    for block in 0..stride {
      first = block * 2 * half
      for k in 0..half {
        even = values[first + k]
        odd = values[first + half + k].times(@twiddles[k * stride])
        values[first + k] = even.plus(odd)
        values[first + half + k] = even.minus(odd)
      }
    }

    half *= 2
  }
}

// Bluestein's algorithm turns a transform of any other length into a convolution with a chirp,
// which two transforms of a larger power of two can do. `kernel` is the chirp's own transform.
type Bluestein { padded: Radix2, chirp: List<Complex>, kernel: List<Complex> }

fn Bluestein.new(length: Size) -> Bluestein {
  padded = Radix2.at_least(2 * length - 1)

  // Whole turns are taken out as integers, since a large angle would lose precision.
  chirp =
    List.filled_by(length, n => Complex.at_angle(-pi * F64(n * n % (2 * length)) / F64(length)))
  var kernel = List.filled(padded.size(), Complex {})
  for n, factor in chirp {
    kernel[n] = factor.conjugate().scaled(1.0 / F64(padded.size()))
    if n > 0 { kernel[padded.size() - n] = kernel[n] }
  }

  padded.apply(edit kernel)
  Bluestein { padded, chirp, kernel }
}

fn Bluestein.apply(self, edit values: [Complex]) {
  require values.size == @chirp.size

  var work = List.filled(@padded.size(), Complex {})
  for n, factor in @chirp { work[n] = values[n].times(factor) }
  @padded.apply(edit work)

  // A transform between two conjugations is the inverse transform. The kernel has its scale.
  for k, factor in @kernel { work[k] = work[k].times(factor).conjugate() }
  @padded.apply(edit work)
  for k, factor in @chirp { values[k] = work[k].conjugate().times(factor) }
}

pub type Transform = radix2(Radix2) | bluestein(Bluestein)

pub fn Transform.new(length: Size) -> Transform {
  require length >= 1

  is_power_of_two = (length & (length - 1)) == 0
  if is_power_of_two { :radix2(Radix2.at_least(length)) } else { :bluestein(Bluestein(length)) }
}

// Replaces the values with their transform, unscaled.
pub fn Transform.apply(self, edit values: [Complex]) {
  match self {
    :radix2(method) => method.apply(edit values)
    :bluestein(method) => method.apply(edit values)
  }
}
