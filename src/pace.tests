fn after(time: Duration) -> MonotonicTime { MonotonicTime.distant_past() + time }

fn pace_of(counts: [(Duration, Units)]) -> Pace {
  var pace = Pace.new(Sample { at: after(counts[0].0), done: counts[0].1 })
  for (time, done) in counts[1..] { pace.add(Sample { at: after(time), done }) }
  pace
}

test "the units that are left take as long as the ones before" {
  expect pace_of([(0s, 0), (10s, 5)]).time_left(20, after(10s)) == 30s
  expect pace_of([(0s, 0), (10s, 5)]).time_left(5, after(11s)) == 0s
}

test "a resumed task gets no credit for its head start" {
  expect pace_of([(0s, 90), (10s, 95)]).time_left(100, after(10s)) == 10s
}

test "repeated and late counts don't change the pace" {
  expect pace_of([(0s, 0), (10s, 5), (11s, 5), (12s, 3)]).time_left(20, after(10s)) == 30s
}

test "between counts the estimate runs down by one unit's time at most" {
  pace = pace_of([(0s, 0), (10s, 1)])
  expect pace.time_left(4, after(14s)) == 26s and pace.time_left(4, after(1h)) == 20s
}

test "a slow start is forgotten" {
  pace = pace_of([(0s, 0), (10m, 1), (10m + 30s, 31), (11m, 61)])
  expect pace.time_left(100, after(11m)) == 39s
}

test "there's no estimate without good grounds" {
  expect pace_of([(0s, 5)]).time_left(10, after(9s)) is none
  expect pace_of([(0s, 0), (5ms, 5)]).time_left(10, after(9s)) is none
  expect pace_of([(0s, 0), (9s, 11)]).time_left(10, after(9s)) is none
  expect pace_of([(0s, 0), (9s, 1)]).time_left(Int.max_value(), after(9s)) is none
}
