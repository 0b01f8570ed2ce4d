// The first time is on line 1.
fn timeline_of(times: Str) -> Timeline {
  var timeline = Timeline()
  for index, word in times.words().list() {
    timeline.add(index + 1, decimals.read(word) else panic("not a time"))
  }

  timeline
}

fn rate_of(times: Str, unit: Unit = :s, given: Rate? = none) -> F64 {
  timeline_of(times).find_pace(unit, given).rate
}

test "the rate is the steps that aren't dropouts over their time, to six digits" {
  expect rate_of("-2 -1.5") == 2.0
  expect rate_of("0 3 6 100 103") == 0.333333
  expect rate_of("-50 -49.67 -49.33 -49 950", :ms) == 3000.0
  expect rate_of("0 125 250", :us) == 8000.0
  expect rate_of("1799244920000000001 1799244920000000003", :ns) == 5e8
  expect rate_of("0 1.024 2.048 3.072", :ms) == 976.562 and rate_of("0 1024", :us) == 976.562
}

test "the usual step is the lower of the middle two" {
  expect rate_of("0 1 2 4 6") == 1.0
  expect rate_of("0 1 2 4 6 8") fails :short_step(2, _, _)
}

test "a step of just 1.5 times the usual one, or just two-thirds of it, is ordinary" {
  expect rate_of("0.2 0.4 0.6 0.9") == 4.28571 and rate_of("0.2 0.4 0.6 0.900001") == 5.0
  expect rate_of("0.2 0.5 0.8 1.0") == 3.75
  expect rate_of("0.2 0.5 0.8 0.999999") fails :short_step(4, _, _)
}

test "the first step that's refused is named, whether it's short or goes back" {
  expect rate_of("0 10 20 21 31 30 40 50") fails :short_step(4, _, _)
  expect rate_of("0 10 20 19 29 30 40 50") fails :not_later(4)
  expect rate_of("0 1 1 1 2 2 2") fails :not_later(3)
  expect rate_of("3 2 1") fails :not_later(2)
}

expect rate_of(each("", "1"), given: 1.0) fails :too_few

test "a given rate is used if it's within 1% of the measured one" {
  given = each(0.99, 1.0, 1.01)
  expect rate_of("0 1", given: given) == given
  expect rate_of("0 1", given: each(0.98999, 1.01001)) fails :wrong_rate(_, _)
}

test "a measured rate has to be in --rate's range, even if one is given" {
  expect rate_of("0 1e-30") == 1e30 and rate_of("0 1e30") == 1e-30
  times = each("0 0.999e-30", "0 1.001e30", "0 5e-324", "-1e308 1e308", "-1e308 0 1e308")
  expect rate_of(times) fails :rate_out_of_range(_)
  expect rate_of(times, given: 1e30) fails :rate_out_of_range(_)
}

// The samples are 1, 2, 3 and so on.
fn record_of(times: Str, unit: Unit = :s, given: Rate? = none) -> Record {
  timeline = timeline_of(times)
  samples = List.filled_by(timeline.steps.size + 1, row => F64(row + 1))
  with_dropouts(samples, timeline.steps, timeline.find_pace(unit, given))
}

fn missing_in(times: Str, unit: Unit = :s, given: Rate? = none) -> Int {
  recording = record_of(times, unit, given)
  record.count_missing(recording.samples) + recording.omitted()
}

test "a dropout takes one place, however long it is" {
  recording = record_of("0 2 3 4 5 1000000005")
  expect "{recording.samples}" == "[1, NaN, 2, 3, 4, 5, NaN, 6]"
  expect recording.omissions
    == [Omission { at: 1, count: 0 }, Omission { at: 6, count: 999_999_998 }]
}

test "a dropout lacks its seconds times the rate in use, rounded, less one" {
  expect missing_in("0.2 0.4 0.6 0.9") == 0 and missing_in("0.2 0.4 0.6 0.900001") == 1
  expect missing_in("0.1 0.2 0.3 0.549") == 1 and missing_in("0.1 0.2 0.3 0.55") == 2
  expect missing_in("0 1 2 1002", :ms) == 999
  expect missing_in("0 1 2 1002", :ms, given: 1010.0) == 1009
}

test "a dropout lacks at least one sample" { expect missing_in("0 1 2 3.501", given: 0.99) == 1 }

test "a record may have 10^15 samples, and no more" {
  expect missing_in("1 2 3 1e15") == 999_999_999_999_996
  times = each("0 1 2 1e15", "0 1 2 6e14 12e14", "0 1 2 1e300", "-3 -2 -1 1.7e308")
  expect record_of(times) fails :too_long
}
