// Reading a table, with --column.
import server/scenarios
import ../main { with_tool }
import ./helpers { expect_golden_report, expect_refusal, golden_input, short_options }

test "a column is read from a table with a preamble and semicolons" with scenarios {
  with_tool(() => expect_golden_report("semicolons", "-r 8000 --skip 3 --column 2 {short_options}"))
}

test "a table whose last row was cut short is refused" with scenarios {
  options = "-r 8000 --column v {short_options}"
  message = "line 302 should have as many fields as the first row, 3, but it has 1"
  with_tool(() => expect_refusal(options, golden_input("cut_row"), 1, message))
}

test "a table that can't be read exits with 1, and a column that can't be chosen with 2"
    with scenarios {
  (chosen, input, exit_code, message) = each(
    ("v", "# top\n", u8(1), "the table has no rows"),
    ("v", "t,v\n\"0,1", u8(1), "line 2 has a quote that isn't closed"),
    ("v", "t,v\n0,1V", u8(1), "line 2 has neither a sample nor a gap in its column: 1V"),
    ("3", "0,1", u8(2), "the table has no column 3"),
    ("'CH 3'", "t,v", u8(2), `the table has no column "CH 3"`),
    ("v", "v,v", u8(2), "the table has more than one column named v"),
  )
  with_tool(() => expect_refusal("-r 1 --column {chosen}", input, exit_code, message))
}

test "a spreadsheet's error is a gap in a column that's read, and never hides its row"
    with scenarios {
  (name, options) = each(
    ("error_fields", "--column a --minus b"),
    ("error_in_other_column", "--column v --minus ref"),
  )
  with_tool(() => expect_golden_report(name, "-r 8000 {short_options} {options}"))
}

test "a note that begins with a spreadsheet's error is a comment among rows with commas"
    with scenarios {
  with_tool(
    () => expect_golden_report("note_among_rows", "-r 8000 {short_options} --column v --minus gnd")
  )
}
