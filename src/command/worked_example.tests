// A record whose whole report can be checked by hand.
import math { tau }
import server/scenarios { CommandResult, run_command }
import ../main { with_tool }
import ./helpers { column, golden_report, has_row }

// One segment whose figures can be worked out by hand. Its sines are centered on bins, so through a
// Hann window they leak nothing. The noise is one click, which gives every bin the same power. It's
// in the middle, where the window is 1 and the sines are 0, so its power just adds to theirs.
const worked_options = "-r 1024 -n 256 -w hann --harmonics 3"

fn worked_column() -> Text {
  sines = [(50, 2.0), (100, 0.02), (150, 0.06), (20, 0.04)]
  column(List.filled_by(256, n => {
    click = if n == 128 { 0.096 } else { 0.0 }
    click + math.sum_of(sines, ((bin, size)) => size * (tau * F64(bin * n) / 256.0).sin())
  }))
}

fn in_decibels(power: F64) -> Text { (10.0 * power.log10()).to_fixed(2) }

test "each figure is the one that's worked out by hand" with scenarios {
  // The squares of the window add up to 96. Of the 129 bins, each 4 Hz wide, the offset has 2, and
  // the tone and the two harmonics have 5 each. The other tone is among the 112 that are left.
  click = 0.096 * 0.096 / 96.0
  floor = click / 128.0
  tone = 2.0  // Only a tone's level leaves out the noise under it.
  second = 0.0002 + 5.0 * floor
  third = 0.0018 + 5.0 * floor
  noise = 0.0008 + 111.5 * floor  // The bin at half the rate is half as wide.
  total = 2.0 + 0.0002 + 0.0018 + 0.0008 + click
  thd = (second + third) / tone
  with_tool(() => {
    output = run_command(worked_options, worked_column()).stdout
    for row in [
      "Total {in_decibels(total)} dB, RMS {total.sqrt().to_fixed(5)}",
      "Main tone 200.00 Hz, {in_decibels(tone)} dB, amplitude 2",
      "Noise floor {in_decibels(floor / 4.0)} dB/Hz (the median of the noise bins; "
        + "their mean is {in_decibels(noise / 112.0 / 4.0)})",
      "SNR {in_decibels(tone / noise)} dB ({in_decibels(tone / (noise + 17.0 * floor))} "
        + "if the floor goes on under the other bins)",
      "THD {in_decibels(thd)} dB, {(100.0 * thd.sqrt()).to_fixed(3)}%",
      "SINAD {in_decibels(tone / (noise + second + third))} dB",
      "SFDR {in_decibels(tone / third)} dB",
      "2 400.00 {in_decibels(second)} {in_decibels(second / tone)}",
      "3 424.00 {in_decibels(third)} {in_decibels(third / tone)} folded",
      "1 80.00 {in_decibels(0.0008)} {in_decibels(0.0008 / tone)}",
      "noise 112 {in_decibels(noise)} {(100.0 * noise / total).to_fixed(4)}",
    ] {
      expect has_row(output, row)
    }
  })
}

// The test above says why the figures are right. This one also holds the wording and the plot.
test "the whole report is as it was" with scenarios {
  with_tool(() => {
    expect run_command(worked_options, worked_column())
      == CommandResult { stdout: golden_report("worked") }
  })
}
