import ./helpers { Bench }
import ./holdup { find_holdup }

fn Bench.shown(self) -> Text {
  tree = @overall()
  show(Status { holdup: find_holdup(tree, ""), tree }, Moment.epoch(), Zone.new_utc())
}

fn Bench.headline(self) -> Text { @shown().lines()[..2].join(" ") }

fn Bench.remarks(self) -> List<Text> {
  @shown().lines()[3..].filter_map(row => copy row.split_text("  ").last())
}

fn releasing() -> Bench {
  var bench = Bench.new()
  bench.plan("release/build", weight: 3)
  bench.plan("release/upload")
  bench.finish("release/build/mac")
  bench.switch_to(2)
  bench.report("release/build/linux", 0, 100)
  bench.wait(20s)
  bench.report("release/build/linux", 20)
  bench
}

test "a running board" {
  expect releasing().shown() == """
    45.0% done, very roughly 1m 54s left, finishing at 00:01:53 UTC.
    Held up by release/build/linux: it will finish last (pid 2).

    release    [#########...........]   45.0%          very roughly 1m 54s left
      build    [############........]   60.0%          about 1m 20s left
        mac    [####################]  100.0%          complete
        linux  [####................]   20.0%  20/100  about 1m 20s left
      upload   [....................]    0.0%          planned

    """
}

test "a stall puts a condition on the finishing time, and a death takes it away" {
  var bench = releasing()
  bench.wait(45s)
  expect bench.headline()
    .ends_with("if the stall ends now. Held up by release/build/linux: stalled for 45s (pid 2).")
  bench.kill(2)
  expect bench.headline()
    == "45.0% done, and can't finish. Held up by release/build/linux: abandoned, its process died (pid 2)."
  expect not bench.shown().contains("left")
}

test "an empty board, an unknown total and a complete board" {
  var bench = Bench.new()
  expect bench.shown() == "No tasks.\n"
  bench.report("scan", 7)
  expect bench.shown().starts_with("0.0% done, no estimate.") and bench.shown().contains("7/?")
  bench.finish("scan")
  expect bench.shown().starts_with("100.0% done, all complete.\n\n")
}

test "only the whole is shown as 100%" (millionths: Millionths) {
  expect (percent(millionths) == "100.0%") == (millionths == whole)
  expect bar(millionths).contains(".") == (millionths < whole)
}

test "a finish that's hours away only has its date from half a day on" {
  (total, left) = each(
    (5_401, "about 1h 30m left, finishing at 01:30:00 UTC."),
    (39_601, "about 11h 0m left, finishing at 11:00:00 UTC."),
    (46_801, "about 13h 0m left, finishing at 13:00:00 UTC on 1970-01-01."),
  )
  var bench = Bench.new()
  bench.report("a", 0, total)
  bench.wait(1s)
  bench.report("a", 1)
  expect bench.shown().lines()[0] == "0.0% done, {left}"
}

test "a far-off finish has its date, however far" {
  var bench = Bench.new()
  bench.report("a", 0, 100_001)
  bench.wait(1s)
  bench.report("a", 1)
  expect bench.headline().contains("about 1d 3h left, finishing at 03:46:40 UTC on 1970-01-02.")
  bench.report("a", 1, each(300_000_000_000, 1_152_921_504_607, Int.max_value()))
  expect bench.headline().starts_with("0.0% done")
}

test "each row says how its own task stands" {
  var bench = releasing()
  bench.wait(45s)
  stalled = "STALLED for 45s"
  expect bench.remarks() == [stalled, stalled, "complete", stalled, "planned"]
  bench.kill(2)
  expect bench.remarks() == ["blocked", "blocked", "complete", "ABANDONED", "planned"]
}

test "a script that hangs between two steps is shown as stalled" {
  var bench = Bench.new()
  bench.plan("upload")
  bench.report("build")
  bench.wait(10s)
  bench.finish("build")
  bench.wait(45s)
  expect bench.headline()
    .ends_with("if the stall ends now. Held up by upload: stalled for 45s (pid 1).")
}

test "a usual time is given to the nearest second" {
  expect [0.4s, 11.5s, 12.49s, 59.6s, 3599.5s, 90061s].map(
    time => copy usually(time).trim_prefix("usually ")
  ) == ["0s", "12s", "12s", "1m 0s", "1h 0m 0s", "25h 1m 1s"]
}

test "a row ends with its usual time, until its task has finished" {
  var bench = Bench.new()
  for path in ["a", "a/b", "a/c", "a/d"] { bench.learn(path, 12s) }
  for path in ["a/b", "a/c"] { bench.report(path) }
  bench.plan("a/d")
  bench.wait(12s)
  bench.finish("a/c")
  expect bench.remarks()
    == ["about 12s left", "about 0s left (usually 12s)", "complete", "planned (usually 12s)"]
  bench.wait(1us)
  expect bench.remarks()[1] == "about 0s left (overdue, usually 12s)"
  bench.wait(1m)
  expect bench.remarks()[1] == "STALLED for 1m 12s (overdue, usually 12s)"
}
