// Words the results.
import ./record

const label_width = 13

fn labeled(label: Str, text: Str) -> Text { "{label.pad_end(label_width)}{text}\n" }

pub fn render(samples: [F64]) -> Text {
  missing = record.count_missing(samples)
  gaps = record.count_gaps(samples)
  labeled("Record", samples.size.with_noun("sample", "samples"))
    + labeled("Gaps", "{gaps.with_commas()}, with {missing.with_noun("sample", "samples")} missing")
}
