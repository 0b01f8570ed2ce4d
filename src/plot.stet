// Draws the spectrum in text, with frequency across and power density up.
import ./analysis { Analysis }
import ./units { Axis, decibels, significant }

// The first column is centered on 0 Hz, and the last on half the rate.
const last_column = 64
const columns_per_tick = 16
const margin = 7
const max_rows = 18

// No window shows anything further than this below the highest bin.
const max_decibels_shown = 200.0
const decibel_steps = [1, 2, 5, 10, 15]

fn column_of(position: F64, length: Size) -> Int {
  column = (position * 2.0 * F64(last_column) / F64(length)).round()
  column.to_int(0, last_column) else panic("a position is between 0 and half the rate")
}

// Each column shows its highest bin, so that a narrow tone isn't averaged away. In a short segment
// a column may have no bin of its own, and then it shows the nearest.
fn column_powers(power: [F64], length: Size) -> List<F64> {
  var highest = List.filled_by(last_column + 1, column => {
    nearest = (column * length + last_column) / (2 * last_column)
    power[min(nearest, power.size - 1)]
  })

  for bin, value in power {
    column = column_of(F64(bin), length)
    highest[column] = max(highest[column], value)
  }

  highest
}

// Each bar reaches the row whose label is nearest to its level.
fn bars(levels: [F64]) -> Text {
  top = levels.max_by(level => level) else panic("there are columns")
  lowest = levels.min_by(level => level) else panic("there are columns")
  bottom = max(lowest, top - max_decibels_shown)
  step = decibel_steps.first_where(size => (top - bottom) / F64(size) <= F64(max_rows - 2))
    else panic("the largest step fits all that's shown")
  heights = levels.map(level => {
    (max(level, bottom) / F64(step)).round().to_int() else panic("the levels shown are finite")
  })

  var text = ""
  for row in reverse (heights.min() else 0)..=(heights.max() else 0) {
    marks = heights.map(height => if height >= row { "#" } else { " " }).join("")
    text += "{"{row * step}".pad_start(margin - 2)} |{marks.trim_end()}\n"
  }

  text
}

// A harmonic is marked only if it may show. Where two marks share a column, the tone wins, and then
// the lower harmonic.
fn marks(found: Analysis) -> Text {
  length = found.axis.length
  var cells = List.filled(last_column + 1, Char(' '))
  for peak in found.tones.others { cells[column_of(peak.position, length)] = '*' }
  for overtone in reverse found.tones.overtones {
    if overtone.clarity is :no_peak | :hidden { continue }
    order = overtone.harmonic.order
    mark = if order <= 9 { Char('0' + u8(order)) } else { Char('h') }
    cells[column_of(overtone.harmonic.position, length)] = mark
  }

  if found.tones.main is some(tone) { cells[column_of(tone.position, length)] = 'T' }
  line = " ".repeat(margin) + cells.map(cell => "{cell}").join("")
  "{line.trim_end()}\n"
}

fn ruler(axis: Axis) -> Text {
  ticks = last_column / columns_per_tick
  var labels = ""
  for tick in 0..=ticks {
    label = significant(axis.nyquist() * F64(tick) / F64(ticks))
    labels = labels.pad_end(margin + tick * columns_per_tick - label.size / 2) + label
  }

  line = "+{"-".repeat(columns_per_tick - 1)}".repeat(ticks)
  "{" ".repeat(margin)}{line}+\n{labels} Hz\n"
}

// Silence has no plot.
pub fn draw(found: Analysis) -> Text {
  powers = column_powers(found.spectrum.power, found.axis.length)
  if powers.all(power => power == 0.0) { return "" }

  // Dividing a tiny power by the bin's width could round it to 0, and leave no level to draw.
  levels = powers.map(power => decibels(power) - decibels(found.axis.bin_width()))
  "dB/Hz, the highest bin in each column (T main tone, 2-9 and h harmonics, * other)\n"
    + bars(levels)
    + marks(found)
    + ruler(found.axis)
}
