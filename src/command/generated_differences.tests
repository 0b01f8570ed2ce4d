// Compares generated tables of two probes with their bare differences, by a slow model of --minus.
import server/scenarios { CommandResult, run_command }
import ../main { with_tool }
import ./helpers { RowCount }

// A table of two probes is drawn as a list of these. Its fields are in thousandths.
type ProbeEvent =
  | tone(RowCount)
  | zeros(RowCount)
  | flat_top
  | railed(is_plus: Bool, is_high: Bool)
  | missing(is_plus: Bool)
  | dropout

type ProbeEvents = List<ProbeEvent> where it.size <= 12
pub data ProbeRow { time: Int, plus: Int?, minus: Int? }

pub const rail = 4_000_000_000_000_000_000

// Both probes pick up hum, which `hum_level` can make too large for a float to hold the signal too.
fn probe_rows(events: [ProbeEvent], hum_level: u32) -> List<ProbeRow> {
  var rows = List<ProbeRow>(), time = 0
  for event in [ProbeEvent.tone(17)] + events {
    pairs: List<(Int?, Int?)> = match event {
      :tone(count) => List.filled_by(count, n => (some(n * 37 % 101), some(-(n * 37 % 101))))
      :zeros(count) => List.filled(count, (some(7), some(7)))
      :flat_top => List.filled(3, (some(300), some(0)))
      :missing(is_plus) => [if is_plus { (none, some(1)) } else { (some(1), none) }]
      :railed(_, _) | :dropout => []
    }

    for (plus, minus) in pairs {
      hum = Int(hum_level) * 1_000_003 * (time * 5 % 13 - 6)
      rows.push(ProbeRow { time, plus: plus.map(x => x + hum), minus: minus.map(x => x + hum) })
      time += 1
    }

    if event is :railed(is_plus, is_high) {
      (on, near) = if is_high { (rail, rail - 1) } else { (-rail, 1 - rail) }
      (plus, minus) = if is_plus { (on, near) } else { (near, on) }
      rows.push(ProbeRow { time, plus, minus })
      time += 1
    }

    if event is :dropout { time += 2 }
  }

  rows
}

// A slow model of --minus, in integers. It gives the bare column of the differences.
pub fn model_differences(rows: [ProbeRow], is_timed: Bool) -> Text {
  var bare = ""
  for at, row in rows {
    if is_timed and at > 0 { bare += "nan\n".repeat(row.time - rows[at - 1].time - 1) }
    bare += match (row.plus, row.minus) {
      (some(plus), some(minus)) if max(plus.abs(), minus.abs()) >= rail => "inf\n"
      (some(plus), some(minus)) => "{plus - minus}e-3\n"
      else => "nan\n"
    }
  }

  bare
}

fn thousandths(field: Int?) -> Text { field.map(count => "{count}e-3") else "" }

pub fn probe_table(rows: [ProbeRow]) -> Text {
  lines = rows.map(row => "{thousandths(row.minus)},{row.time},{thousandths(row.plus)}\n")
  "b,t,a\n" + lines.join("")
}

pub fn without_probe_warnings(report: Str) -> Text {
  kept = report.lines().filter(line => not line.contains(" samples in --"))
  (kept.join("\n") + "\n").replace("\n\n\n", "\n\n")
}

test "a table with --minus gets the report of its bare differences, whatever both probes pick up" (
  events: ProbeEvents,
  hum_level: u32,
  is_timed: Bool,
) with scenarios {
  rows = probe_rows(events, hum_level)
  options = "-n 16 -w hann"
  pace = if is_timed { "--time t" } else { "-r 1" }
  with_tool(() => {
    outcome = run_command("{options} -c {rail}e-3 {pace} --column a --minus b", probe_table(rows))
    bare = run_command("{options} -c none -r 1", model_differences(rows, is_timed)).stdout
    limits = "at or below -{rail / 1000}, or at or above {rail / 1000}"
    expect CommandResult { ..outcome, stdout: without_probe_warnings(outcome.stdout) }
      == CommandResult { stdout: bare.replace("(no limits)", limits) }
  })
}
