// Converts bins to hertz and powers to decibels, and writes them.
import printf

// This range is far wider than any instrument's, and keeps every frequency and density finite.
pub type Rate = F64 where 1e-30 <= it <= 1e30, "must be from 1e-30 to 1e30"

// The frequency axis of a transform of `length` samples.
pub data Axis { rate: Rate, length: Size }

pub fn Axis.hertz(self, bins: F64) -> F64 { bins * @rate / F64(@length) }
pub fn Axis.bin_width(self) -> F64 { @hertz(1.0) }
pub fn Axis.nyquist(self) -> F64 { @rate / 2.0 }

// Has enough places to show a hundredth of a bin.
pub fn Axis.format(self, hertz: F64) -> Text {
  hertz.to_fixed((2.0 - @bin_width().log10().floor()).to_int_clamped(0, 100))
}

pub fn Axis.format_bins(self, position: F64) -> Text { @format(@hertz(position)) }

pub fn decibels(power: F64) -> F64 { 10.0 * power.log10() }

pub fn format_decibels(power: F64) -> Text {
  if power == 0.0 { return "-inf" }
  level = decibels(power)
  if level.is_finite() { level.round_to(2).to_fixed(2) } else { "inf" }
}

pub fn significant(number: F64, digits: Size = 6) -> Text {
  printf.format_double(number, 'g', digits)
}

test "a frequency is written to a hundredth of a bin" {
  expect Axis { rate: 48000.0, length: 4096 }.format(997.04) == "997.0"
  expect Axis { rate: 1.0, length: 256 }.format(0.125) == "0.12500"
  expect Axis { rate: 1e9, length: 1024 }.format(12345678.9) == "12345679"
}

test format_decibels {
  0.5            => "-3.01"
  0.99999        => "0.00"
  0.0            => "-inf"
  F64.infinity() => "inf"
}
