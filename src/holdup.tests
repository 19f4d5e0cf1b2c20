import ./helpers { Bench }

fn Bench.holdup(self) -> Text {
  holdup = find_holdup(@overall(), "") else return "nothing"
  "{holdup.task} {holdup.reason.name}"
}

// r/b/slow has 90 seconds left, and the others 10.
fn racing() -> Bench {
  var bench = Bench.new()
  bench.report("r")
  for path in ["r/a", "r/b/slow", "r/b/fast"] { bench.report(path, 0, 100) }
  bench.wait(10s)
  for (path, done) in [("r/a", 50), ("r/b/slow", 10), ("r/b/fast", 50)] { bench.report(path, done) }
  bench
}

test "the holdup is the branch that will finish last" {
  expect racing().holdup() == "r/b/slow slowest"
}

test "a task with no total is the holdup only if it's guessed to take longest" {
  var bench = racing()
  bench.report("r/light")
  expect bench.holdup() == "r/b/slow slowest"
  bench.plan("r/light", weight: 9)
  expect bench.holdup() == "r/light unmeasured"
}

test "a stall comes before slowness, and the longest comes first" {
  var bench = racing()
  bench.wait(5s)
  bench.report("r/a", 51)
  bench.wait(40s)
  bench.report("r/b/slow", 11)
  expect bench.holdup() == "r/b/fast stalled"
}

test "a death comes before a stall, and a child's before its parent's" {
  var bench = racing()
  bench.switch_to(2)
  bench.plan("r/c/later")
  bench.report("r/c")
  bench.switch_to(3)
  bench.report("r/c/d")
  bench.wait(1h)
  bench.kill(2)
  expect bench.holdup() == "r/c abandoned"
  bench.kill(3)
  expect bench.holdup() == "r/c/d abandoned"
}

test "between steps, the holdup is the parent, or else the step that hasn't started" {
  var bench = Bench.new()
  expect bench.holdup() == "nothing"
  bench.plan("r/a")
  expect bench.holdup() == "r/a not_started"
  bench.report("r")
  expect bench.holdup() == "r unmeasured"
  bench.wait(1m)
  expect bench.holdup() == "r stalled"
  bench.finish("r")
  expect bench.holdup() == "r/a not_started"
  bench.wait(1m)
  expect bench.holdup() == "r/a stalled"
  bench.finish("r/a")
  expect bench.holdup() == "nothing"
}

test "a task with a pace isn't called unmeasured because a step follows it" {
  var bench = Bench.new()
  bench.report("a", 0, 10)
  bench.plan("a/later")
  bench.wait(2s)
  bench.report("a", 1)
  expect bench.holdup() == "a slowest"
}

test "a step that crashed is blamed, and not one that its script never came to" {
  var bench = Bench.new()
  for path in ["env/setup", "env/teardown", "test"] { bench.plan(path) }
  bench.finish("env/setup")
  bench.switch_to(2)
  bench.report("test")
  bench.kill(2)
  bench.kill(1)
  expect bench.holdup() == "test abandoned"
}

test "a waiting branch isn't blamed while a sibling works, however long it will take" {
  var bench = racing()
  bench.plan("r/env", weight: 1000)
  bench.finish("r/env/setup")
  bench.plan("r/env/teardown")
  expect bench.holdup() == "r/b/slow slowest"
  for path in ["r/a", "r/b/slow", "r/b/fast"] { bench.finish(path) }
  expect bench.holdup() == "r/env/teardown not_started"
  bench.finish("r/env/teardown")
  expect bench.holdup() == "r/env not_started"
}
