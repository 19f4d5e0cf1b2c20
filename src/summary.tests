import ./helpers { Bench }
import ./task { Report }

test "children count by their weights, at every level" {
  var bench = Bench.new()
  bench.plan("release/build", weight: 3)
  bench.plan("release/upload")
  bench.report("release/build/linux", 1, 2)
  bench.finish("release/build/mac")
  expect bench.at("release/build").millionths == 750_000
  expect bench.overall().millionths == 562_500
  expect bench.at("release/build").state == :running
    and bench.at("release/upload").state == :planned
}

test "a parent's own units count as one more child" {
  var bench = Bench.new()
  bench.report("a", 1, 2)
  bench.plan("a/b", weight: 4)
  expect bench.at("a").millionths == 100_000
}

test "units that were counted before the total was known aren't lost" {
  var bench = Bench.new()
  bench.report("scan", 30)
  expect bench.overall().millionths == 0
  bench.report("scan", total: 120)
  expect bench.overall().millionths == 250_000
  bench.report("scan", total: 300)
  expect bench.overall().millionths == 100_000
}

test "a count at or past its total is still short of complete" {
  var bench = Bench.new()
  bench.report("a", each(10, 11), each(0, 10))
  expect bench.overall().state == :running and bench.overall().millionths == whole - 1
}

test "a finished parent waits for its grandchild, however light" {
  var bench = Bench.new()
  bench.send("a/heavy", Report { stage: :finished, weight: Int.max_value() })
  bench.report("a/b/c")
  bench.finish("a/b")
  bench.finish("a")
  expect bench.at("a").state == :running and bench.at("a").millionths == whole - 1
  bench.finish("a/b/c")
  expect bench.at("a").state == :complete and bench.overall().millionths == whole
}

test "a late child reopens a complete parent" {
  var bench = Bench.new()
  bench.finish("a")
  bench.plan("a/b")
  expect bench.at("a").state == :running
}

test "a parent that has reported isn't complete until it says so" {
  var bench = Bench.new()
  bench.report("a")
  bench.finish("a/b")
  expect bench.at("a").state == :running
}

test "an empty board isn't complete" { expect Bench.new().overall().state == :planned }

test "the largest figures don't overflow" {
  var bench = Bench.new()
  most = Int.max_value()
  for path in ["a", "b", "c"] {
    bench.send(path, Report { stage: :started, weight: most, total: most, done: most / 2 + 1 })
  }

  expect bench.overall().millionths == 500_000
}

test "a death abandons its task and blocks all above it, until a retry" {
  var bench = Bench.new()
  bench.report("a/other")
  bench.finish("a")
  bench.switch_to(2)
  bench.report("a/b/c", 4, 10)
  bench.finish("a/earlier")
  bench.kill(2)
  expect ["a/b/c", "a/b", "a", "a/other", "a/earlier"].map(path => bench.at(path).state)
    == [:abandoned, :blocked, :blocked, :running, :complete]

  bench.switch_to(3)
  bench.report("a/b/c", 1, 10)
  expect bench.overall().state == :running and bench.at("a/b/c").done == 4
}

test "a plan dies with its planner, unless a worker has taken it up" {
  var bench = Bench.new()
  bench.plan("a")
  bench.plan("b")
  bench.switch_to(2)
  bench.report("b")
  bench.kill(1)
  expect bench.at("a").state == :abandoned and bench.at("b").state == :running
}

test "a task stalls when it has no news, however often it repeats itself" {
  var bench = Bench.new()
  bench.plan("a/later")
  bench.report("a/b", 1, 10)
  bench.wait(29s)
  bench.report("a/b", 1, 10)
  expect bench.at("a/b").state == :running
  bench.wait(1s)
  expect bench.at(each("a", "a/b")).state == :stalled and bench.at("a/later").state == :planned
  bench.report("a/b", 2, 10)
  expect bench.at("a/b").state == :running
}

test "a quiet parent isn't stalled while a child makes progress" {
  var bench = Bench.new()
  bench.report("a")
  bench.wait(1h)
  bench.report("a/b", 1)
  expect bench.at("a").state == :running
}

test "a helper that gives a planned task its total doesn't abandon it by exiting" {
  var bench = Bench.new()
  bench.plan("upload")
  bench.switch_to(2)
  bench.send("upload", Report { stage: :planned, total: 12 })
  bench.kill(2)
  expect bench.at("upload").state == :planned and bench.at("upload").pid == 1
}

// ci/env has finished one step in ten seconds, and has another planned.
fn between_steps() -> Bench {
  var bench = Bench.new()
  bench.plan("ci/env/teardown")
  bench.report("ci/env/setup")
  bench.wait(10s)
  bench.finish("ci/env/setup")
  bench
}

test "a waiting branch keeps its progress and its estimate" {
  env = between_steps().at("ci/env")
  expect env.state == :waiting and env.millionths == 500_000
  expect env.estimate == Estimate { left: 10s, is_rough: true }
}

test "a stall between steps reaches every level, unless a death explains the silence" {
  var bench = between_steps()
  bench.finish("ci/env/data/load")
  bench.plan("ci/env/data/drop")
  bench.switch_to(2)
  bench.plan("ci/test")
  bench.wait(1m)
  paths = ["ci", "ci/env", "ci/env/data"]
  expect paths.map(path => bench.at(path).state) == [:stalled, :stalled, :stalled]
  bench.kill(2)
  expect paths.map(path => bench.at(path).state) == [:blocked, :waiting, :waiting]
}

test "a top-level branch never waits for another" {
  var bench = between_steps()
  bench.wait(1m)
  bench.report("other")
  expect bench.at(each("ci", "ci/env")).state == :stalled
}

test "a quiet step keeps itself and all above it from stalling, until twice its usual time" {
  var bench = Bench.new()
  bench.learn("ci/build/link", 1m)
  for path in ["ci/build/link", "ci/lint"] { bench.report(path) }
  paths = ["ci", "ci/build", "ci/build/link", "ci/lint"]
  bench.wait(2m - 1us)
  expect paths.map(path => bench.at(path).state) == [:running, :running, :running, :stalled]
  bench.wait(1us)
  expect paths.all(path => bench.at(path).state == :stalled)
}

test "a task with a child, a total or a count isn't expected to be quiet" {
  var bench = Bench.new()
  bench.learn("a", 1h)
  bench.report("a")
  match each(0..3) {
    0 => bench.plan("a/b")
    1 => bench.report("a", total: 0)
    else => bench.report("a", 1)
  }

  bench.wait(30s)
  expect bench.at("a").state == :stalled
}
