// The parts of the report that list things in rows. One that would have no rows is empty text.
import unicode { Align }
import ./analysis { Analysis }
import ./bands { Band }
import ./tones { Overtone, Share }
import ./units { format_decibels }

const max_other_tones = 10

// The first column and any that have no heading are words. The rest are numbers.
fn layout(headings: List<Text>, rows: List<List<Text>>) -> Text {
  if rows.is_empty() { return "" }
  alignments = List.filled_by(headings.size, i => if i == 0 { Align.left } else { Align.right })
  unicode.format_table([headings] + rows, alignments)
}

// All the power in a share's bins, in decibels, relative to `reference`.
fn format_power(share: Share, reference: F64 = 1.0) -> Text {
  if share.bin_count == 0 { "-" } else { format_decibels(share.power / reference) }
}

fn percent(share: Share, total: F64) -> Text {
  if total == 0.0 { "-" } else { (100.0 * share.power / total).to_fixed(4) }
}

fn remarks(overtone: Overtone) -> Text {
  var words = List<Text>()
  if overtone.harmonic.is_folded { words.push("folded") }
  if overtone.clarity != :clear { words.push(overtone.clarity.remark) }
  words.join(", ")
}

pub fn harmonics(found: Analysis) -> Text {
  tone = found.tones.main else return ""
  var rows = List<List<Text>>()
  for overtone in found.tones.overtones {
    rows.push([
      "{overtone.harmonic.order}",
      found.axis.format_bins(overtone.harmonic.position),
      format_power(overtone.share),
      format_power(overtone.share, tone.level),
      remarks(overtone),
    ])
  }

  layout(["Harmonic", "Hz", "dB", "dBc"], rows)
}

pub fn other_tones(found: Analysis) -> Text {
  tone = found.tones.main else return ""
  others = found.tones.others
  var rows = List<List<Text>>()
  for i, peak in others.first_items(max_other_tones) {
    rows.push([
      "{i + 1}",
      found.axis.format_bins(peak.position),
      format_decibels(peak.level),
      format_decibels(peak.level / tone.level),
    ])
  }

  listed = layout(["Other tone", "Hz", "dB", "dBc"], rows)
  unlisted = others.size - rows.size
  if unlisted == 0 { listed } else { "{listed}and {unlisted.with_noun("weaker one")}\n" }
}

pub fn budget(found: Analysis) -> Text {
  total = tones.share_of(found.spectrum, found.spectrum.all_bins())
  parts = [
    ("offset", found.budget.offset),
    ("tone", found.budget.tone),
    ("harmonics", found.budget.harmonics),
    ("noise", found.budget.noise),
    ("total", total),
  ]
  var rows = List<List<Text>>()
  for (name, share) in parts {
    rows.push([
      name,
      share.bin_count.with_commas(),
      format_power(share),
      percent(share, total.power),
    ])
  }

  layout(["Counted as", "Bins", "dB", "% of power"], rows)
}

// Lists the octaves if no band was chosen.
pub fn band_powers(found: Analysis, chosen: [Band]) -> Text {
  listed = if chosen.is_empty() { bands.octaves(found.axis) } else { copy chosen }
  all_bins = found.spectrum.all_bins()
  total = found.spectrum.total_power()
  var rows = List<List<Text>>()
  for band in listed {
    share = tones.share_of(found.spectrum, band.select(found.axis, all_bins))
    noise = tones.share_of(found.spectrum, band.select(found.axis, found.tones.split.noise))
    rows.push([
      "{band.low} to {band.high}",
      share.bin_count.with_commas(),
      format_power(share),
      percent(share, total),
      format_power(noise),
    ])
  }

  layout(["Band, Hz", "Bins", "dB", "% of power", "Noise dB"], rows)
}
