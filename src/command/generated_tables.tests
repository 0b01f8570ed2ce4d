// Compares generated tables with their bare columns, by a slow model of the times.
import server/scenarios { run_command }
import ../main { with_tool }
import ../signals { Sine, signal }
import ./helpers { RowCount }

// A table is drawn as a list of these. Its times are whole microseconds, and `step` leads to a row.
type Step = Int where 9 <= it <= 400

type Event =
  | tone(RowCount)
  | zeros(RowCount)
  | flat_top
  | empty_sample
  | odd_step(Step)
  | blank
  | comment

type Events = List<Event> where it.size <= 12
type Line = row(step: Int, sample: Text) | blank | comment

const steady_step = 18

fn lines_of(events: [Event]) -> List<Line> {
  var lines: List<Line> = [:row(steady_step, "0.25"), :row(steady_step, "-0.25")]
  for event in events {
    lines.append(match event {
      :tone(count) => signal(count, [Sine { cycles: 0.23 }]).map(x => Line.row(steady_step, "{x}"))
      :zeros(count) => List.filled(count, Line.row(steady_step, "0"))
      :flat_top => List.filled(3, Line.row(steady_step, "2"))
      :empty_sample => [Line.row(steady_step, "")]
      :odd_step(step) => [Line.row(step, "2")]
      :blank => [Line.blank]
      :comment => [Line.comment]
    })
  }

  lines
}

// The times are seconds since 1970, which a float couldn't hold to the microsecond.
fn table_text(lines: [Line], separator: Str) -> Text {
  var text = `"a, ""note"""` + "{separator}t{separator}v\n", micros = 99_799_244_920_000_000
  for line in lines {
    match line {
      :row(step, sample) => {
        micros += step
        time = "{micros / 1_000_000}.{(micros % 1_000_000).zero_pad(6)}"
        text += "\"#1;\t2, 3\"{separator}{time}{separator}\"{sample}\"\n"
      }
      :blank => text += "\n"
      :comment => text += "# 1,2\n"
    }
  }

  text
}

// A slow model of the rules for times, in integers. It gives the rate and the bare column, or else
// the line of the step that's refused.
type Modeled = bare(rate: Text, column: Text) | refused(line: Int)

fn model_times(lines: [Line]) -> Modeled {
  var rows = List<(Int, Int, Text)>()
  for index, line in lines {
    if line is :row(step, sample) { rows.push((index + 2, step, sample)) }
  }

  steps = rows[1..].map(row => row.1).sorted()
  usual = steps[(steps.size - 1) / 2]
  if rows[1..].first_where(row => 3 * row.1 < 2 * usual) is some(row) { return :refused(row.0) }

  // The rate has five digits before its point, so the sixth counts tenths.
  ordinary = steps.filter(step => 2 * step <= 3 * usual)
  tenths = ordinary.size.mul_div(10_000_000, ordinary.sum(), :half_even) else panic("overflow")
  var bare = "{rows[0].2}\n"
  for (_, step, sample) in rows[1..] {
    missing = max((step * tenths + 5_000_000) / 10_000_000 - 1, 1)
    if 2 * step > 3 * usual { bare += "nan\n".repeat(missing) }
    bare += "{sample}\n"
  }

  :bare("{tenths}e-1", bare)
}

test "a table with times gets the report of its bare column, with nan for each dropout" (
  events: Events,
  separator: u8,
) with scenarios {
  lines = lines_of([:tone(14)] + events)
  input = table_text(lines, ["\t", " ; ", ",", "  "][separator % 4])
  with_tool(() => {
    outcome = run_command("-n 16 -w hann --time t --column v", input)
    match model_times(lines) {
      :bare(rate, bare) => expect outcome == run_command("-n 16 -w hann -r {rate}", bare)
      :refused(line) =>
        expect outcome.exit_code == 1 and outcome.stderr.starts_with("psa: line {line} comes after")
    }
  })
}

test "a table without times gets the report of its bare column" (events: Events, separator: u8)
    with scenarios {
  lines = lines_of(events)
  input = table_text(lines, ["\t", " ; ", ",", "  "][separator % 4])
  bare = lines.map(line => match line {
    :row(_, sample) => "{sample}\n"
    :blank => "nan\n"
    :comment => ""
  })

  with_tool(() => {
    expect run_command("-n 16 -w hann -r 1 --column v", input)
      == run_command("-n 16 -w hann -r 1", bare.join(""))
  })
}
