import ./signals { spreadsheet_errors }

fn contents_of(text: Str, choice: Choice) -> Contents {
  var reader = Reader(choice)
  for index, line in text.lines() { reader.add_line(index + 1, line) }
  reader.finish()
}

// The samples that a table has in this column, with spaces between them.
fn samples_in(text: Str, column: Str) -> Text {
  contents_of(text, Choice { samples: column }).samples.map(sample => "{sample}").join(" ")
}

test "a column is found by its number, and then there's no header" {
  expect samples_in("1,2,3\n4,5,6", "1") == "1 4" and samples_in("1,2,3\n4,5,6", "03") == "3 6"
  expect samples_in("t,2\n0,1", "1") fails BadTable.bad_sample(1, "t")
}

test "a column is found by its exact name" {
  header = `,V,v, "CH2, ""mV""" ,-1,x,x`
  (name, sample) = each(("", 1), ("V", 2), ("v", 3), (`CH2, "mV"`, 4), ("-1", 5))
  expect samples_in("{header}\n1,2,3,4,5,6,7", name) == "{sample}"
}

test "a column that isn't there, or is there twice, is refused" {
  column = each("0", "4", "99999999999999999999", "T", " t", "1.0")
  expect samples_in("t,v,v\n1,2,3", column) fails BadChoice.absent(named) and named == column
  expect samples_in("t,v,\"v\"\n1,2,3", "v") fails BadChoice.ambiguous("v")
}

test "a sample's field is read as a line is, but it's never a comment" {
  expect samples_in("a,\nb,NA\nc,\"\"\nd,-inf\ne,\" 1.5 \"", "2") == "NaN NaN NaN -Infinity 1.5"
  field = each("# 1", "1V", `"1,5"`, `"1"2`, `"1""2"`)
  expect samples_in("a,1\n# note\nb,{field}", "2") fails BadTable.bad_sample(3, _)
}

test "a blank line is a missing sample, unless it's before the header" {
  expect samples_in("\n# top\n \nt\tv\n\n0\t1\n\t\n", "v") == "NaN 1 NaN"
  expect samples_in("\n# top\n0\t1", "2") == "NaN 1"
}

test "a row whose first field is empty isn't shifted, or taken for a comment" {
  expect samples_in("a\tb\t1\n\tb\t2\n\t#7\t3\n\t# note\n # a\tb\t4", "3") == "1 2 3"
  expect samples_in("a\t1\n\t#N/A", "2") == "1 NaN"
  expect samples_in("a\t1\n\t#7", "2") fails BadTable.bad_sample(2, "#7")
}

test "a row with more or fewer fields than the first, or an unclosed quote, is refused" {
  expect samples_in("v,t\n1,2\n\n3", "v") fails BadTable.ragged(4, 1, 2)
  expect samples_in("1;2\n3;4;", "1") fails BadTable.ragged(2, 3, 2)
  expect samples_in("1;2\n3,4", "1") fails BadTable.ragged(2, 1, 2)
  expect samples_in("1,a\n2,\"b\n3,c\"", "1") fails BadTable.unclosed_quote(2)
  expect samples_in("# top\nv,\"t", "v") fails BadTable.unclosed_quote(2)
}

test "a table with no rows is refused" {
  expect samples_in(each("", "\n\n", "# top"), each("1", "v")) fails BadTable.no_rows
}

test "the first row is a header if either column is given by its name" {
  (samples, times) = each(("v", "t"), ("v", "2"), ("1", "t"))
  contents = contents_of("v,t\n7,-1\n8,\" 0.5\"", Choice { samples, times })
  expect contents.samples == [7.0, 8.0] and contents.timeline.steps == [1.5]
}

test "with times, a blank line is nothing, but a row with a missing sample has its steps" {
  contents = contents_of("\n0,7\n\n1,\n3,8\n\n", Choice { samples: "2", times: "1" })
  expect "{contents.samples}" == "[7, NaN, 8]" and contents.timeline.steps == [1.0, 2.0]
}

test "a time that isn't a finite number is refused, even if its sample is missing" {
  time = each("", "nan", "NA", "inf", "1e999", "12:30", "# 1")
  expect contents_of("7,0\n,{time}", Choice { samples: "1", times: "2" }) fails BadTable.bad_time(
    2,
    _,
  )
}

test "one column can't hold both the samples and the times, however it's given" {
  (samples, times) = each(("v", "v"), ("v", "2"), ("2", "v"), ("2", "02"))
  expect contents_of("t,v", Choice { samples, times }) fails BadChoice.time_is_samples
}

fn differences_in(text: Str, samples: Str, minus: Str) -> Text {
  contents_of(text, Choice { samples, minus }).samples.map(sample => "{sample}").join(" ")
}

test "each row's sample is its own first column less its second" {
  rows = "5,x,1\n,x,2\n\n7,x,NA\n# note\n9,x,\" 3\""
  expect differences_in(rows, "1", "3") == "4 NaN NaN NaN 6"
  expect differences_in(rows, "3", "1") == "-4 NaN NaN NaN -6"
}

test "a name for the column that's subtracted makes the first row a header" {
  expect differences_in("\n7,b\n5,1", "1", "b") == "4"
  expect differences_in("7,b\n5,1", "1", "2") fails BadTable.bad_sample(1, "b")
}

test "a field that can't be read is refused, even if the other one is missing" {
  row = each("OVER,1", "1,OVER", "OVER,", ",OVER", "nan,OVER", "inf,OVER")
  expect differences_in("5,1\n{row}", "1", "2") fails BadTable.bad_sample(2, "OVER")
}

test "the column that's subtracted has to be there once, and be neither of the others" {
  choose = Choice { samples: "a", times: "1" }
  header = "t,a,b,b"
  absent = each("0", "5", "c")
  expect contents_of(header, Choice { ..choose, minus: absent }) fails BadChoice.absent(named)
    and named == absent
  expect contents_of(header, Choice { ..choose, minus: "b" }) fails BadChoice.ambiguous("b")
  for (samples, times) in [("a", "t"), ("2", "1"), ("02", "01")] {
    expect contents_of(header, Choice { ..choose, minus: samples }) fails BadChoice.minus_is_samples
    expect contents_of(header, Choice { ..choose, minus: times }) fails BadChoice.minus_is_time
  }
}

// The samples and the steps, or else why the table is refused.
fn outcome_of(text: Str, choice: Choice) -> Text {
  contents = contents_of(text, choice) catch e { return "{e}" }
  "{contents.samples} {contents.timeline.steps}"
}

table Cell | text: Str {
  number   | "7"
  empty    | ""
  bare     | "NA"
  padded   | " NA "
  quoted   | `"NA"`
}

type Rows = List<(Cell, Cell, Cell)> where it.size <= 5

test "a table reads the same with a spreadsheet's error for each NA, wherever that is" (
  rows: Rows,
  separator: Separator,
  pick: u8,
) {
  between = "{Char(separator.byte)}"
  header = each("", "NA{between}b{between}c\n")
  lines = rows.map(((a, b, c)) => "{a.text}{between}{b.text}{between}{c.text}\n")

  // All but the first of these last rows are refused, unless the table has no other.
  text = header + lines.join("") + each("", "NA", "{between}NA", "NA{between}\"7")
  word = spreadsheet_errors[pick % 7]
  last = if header.is_empty() { "3" } else { "c" }
  for choice in [
    Choice { samples: "1" },
    Choice { samples: "2" },
    Choice { samples: last },
    Choice { samples: last, minus: "1" },
    Choice { samples: last, times: "1" },
    Choice { samples: "1", times: "2" },
  ] {
    expect outcome_of(text.replace("NA", word), choice).replace(word, "NA")
      == outcome_of(text, choice)
  }
}

test "any other line that starts with # is a comment, before the first row or after it" {
  word = each(spreadsheet_errors)
  between = each("\t", ";", ",", " ")
  start = each("#", "#1", "{word}s", "#{word}", word.lower_ascii(), word[..word.size - 1])
  comment = "{start}{between}{word}\n"
  expect samples_in("{comment}1{between}2\n{comment}3{between}4", "2") == "2 4"
}

test "an error that's followed by words is a comment, unless that makes it a whole field" {
  expect samples_in("1,2\n#N/A is a gap\n#N/A;5\n3,4", "2") == "2 4"
  expect samples_in("1 2\n#N/A is a gap\n3 4", "2") fails BadTable.ragged(2, 4, 2)
}

test "ahead of the first row, its own spaces make such a note a row" {
  expect samples_in("#N/A marks a lost sample\n1,2", "1") fails BadTable.ragged(2, 1, 5)
}
