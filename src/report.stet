// Words the results.
import ./clipping { Limits }
import ./record

const label_width = 13

fn labeled(label: Str, text: Str) -> Text { "{label.pad_end(label_width)}{text}\n" }

fn sample_count(count: Int) -> Text { count.with_noun("sample", "samples") }

fn describe_gaps(samples: [F64]) -> Text {
  gaps = record.count_gaps(samples)
  if gaps == 0 { return "none" }
  "{gaps.with_commas()}, with {sample_count(record.count_missing(samples))} missing"
}

fn describe_clipping(samples: [F64], rule: clipping.Rule, limits: Limits) -> Text {
  count = sample_count(samples.count(sample => limits.clips(sample)))
  var sides = List<Text>()
  if limits.low.is_finite() { sides.push("at or below {limits.low}") }
  if limits.high.is_finite() { sides.push("at or above {limits.high}") }
  levels = sides.join(", or ")
  match (rule, sides.is_empty()) {
    (:guess, true) => "{count} (no flat tops were found; --clip sets the limits)"
    (:guess, false) => "{count} {levels} (guessed from flat tops; --clip sets the limits)"
    (:given(_), true) => "{count} (no limits)"
    (:given(_), false) => "{count} {levels}"
  }
}

pub fn render(samples: [F64], rule: clipping.Rule) -> Text {
  labeled("Record", sample_count(samples.size))
    + labeled("Gaps", describe_gaps(samples))
    + labeled("Clipped", describe_clipping(samples, rule, rule.limits_for(samples)))
}
