// Generates probes that clip, drop out or never vary, and checks their clipped rows and warnings.
import random
import server/scenarios { CommandResult, run_command }
import ../main { with_tool }
import ../report { warnings_in }
import ./generated_differences {
  ProbeRow, model_differences, probe_table, rail, without_probe_warnings,
}

// A probe that reads from 0 to 9. It may be steady, or have runs of zeros, flat tops, brief
// clipping and missing samples. Its first 16 samples are sound, unless it's steady.
fn faulty_probe(edit rng: random.Rng) -> List<Int?> {
  is_steady = rng.chance(0.2)
  level = [0, 5, 9][rng.below(3)]
  var probe = List.filled_by(16, n => some(3 + (n + rng.below(2)) % 4))
  while probe.size < 100 {
    size = 1 + rng.below(24)
    probe.append(match rng.below(8) {
      0 => List.filled(size, some(0))
      1 => List.filled(size % 4, some(9))
      2 => List.filled_by(size, n => some(if n % 2 == 0 { 9 } else { 4 }))
      3 => [none]
      else => List.filled_by(size, _ => some(1 + rng.below(7)))
    })
  }

  probe[..100].map(field => field.map(value => if is_steady { level } else { value }))
}

fn faulty_rows(seed: u64) -> List<ProbeRow> {
  var rng = random.new(seed), time = 0
  plus = faulty_probe(edit rng)
  minus = faulty_probe(edit rng)
  List.filled_by(100, n => {
    time += if n >= 16 and rng.chance(0.05) { 2 + rng.below(5) } else { 1 }
    ProbeRow { time, plus: plus[n], minus: minus[n] }
  })
}

fn varies(probe: [Int?]) -> Bool { Set.of(probe.filter_map(field => field)).size > 1 }

// The values that count as clipped in this probe.
fn model_clipped(probe: [Int?], clip: Str) -> List<Int> {
  if clip == "0:9e-3" { return [0, 9] }
  if clip != "auto" or not varies(probe) { return [] }
  values = probe.filter_map(field => field).sorted()
  [values[0], values[values.size - 1]].filter(end => {
    List.filled_by(probe.size - 2, at => at).any(at => probe[at..at + 3].all(field => field == end))
  })
}

// A report's lines, without the probes' limits and warnings.
fn apart_from_probes(outcome: CommandResult) -> List<Text> {
  without_probe_warnings(outcome.stdout + outcome.stderr).lines().map(line => {
    if line.starts_with("Clipped") { line.words().list()[..2].join(" ") } else { "{line}" }
  })
}

test "a row is clipped exactly when one of its probes is, whatever its difference" (
  seed: u64,
  is_timed: Bool,
) with scenarios {
  rows = faulty_rows(seed)
  clip = each("auto", "0:9e-3", "1e-2", "none")
  in_plus = model_clipped(rows.map(row => row.plus), clip)
  in_minus = model_clipped(rows.map(row => row.minus), clip)
  marked = rows.map(row => ProbeRow {
    ..row,
    plus: row.plus.map(value => if in_plus.has(value) { rail } else { value }),
    minus: row.minus.map(value => if in_minus.has(value) { rail } else { value }),
  })

  pace = if is_timed { "--time t" } else { "-r 1" }
  with_tool(() => {
    outcome = run_command("-n 16 -c {clip} {pace} --column a --minus b", probe_table(rows))
    bare = run_command("-n 16 -c none -r 1", model_differences(marked, is_timed))
    expect apart_from_probes(outcome) == apart_from_probes(bare)
  })
}

// The warnings of clipping and of zeros that a column gets alone, with its option's name put in.
fn warnings_alone(options: Str, input: Str, option: Str) -> List<Text> {
  outcome = run_command(options, input)
  expect outcome.exit_code == 0
  warnings_in(outcome.stdout)
    .filter(line => line.contains(" samples are "))
    .map(line => line.replace(" samples are ", " samples in {option} are "))
}

test "each probe that varies gets the warnings that it would get alone, ahead of the rest" (
  seed: u64,
  is_timed: Bool,
) with scenarios {
  rows = faulty_rows(seed)
  input = probe_table(rows)
  pace = if is_timed { "--time t" } else { "-r 1" }
  options = "-n 16 {pace} -c {each("auto", "0:9e-3", "1e-2", "none")}"
  with_tool(() => {
    outcome = run_command("{options} --column a --minus b", input)
    if outcome.stderr.contains("no segment fits") { return }

    var expected = List<Text>()
    if varies(rows.map(row => row.plus)) {
      expected += warnings_alone("{options} --column a", input, "--column")
    }

    if varies(rows.map(row => row.minus)) {
      expected += warnings_alone("{options} --column b", input, "--minus")
    }

    warnings = warnings_in(outcome.stdout)
    expect warnings == expected + warnings.filter(line => not line.contains(" samples in --"))
    expect outcome.exit_code == 0
  })
}
