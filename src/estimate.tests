import ./helpers { Bench }

// After ten seconds, release/build is a quarter done. So it will take 40 seconds in all.
fn building() -> Bench {
  var bench = Bench.new()
  bench.report("release")
  bench.plan("release/build", weight: 2)
  bench.report("release/build", 0, 100)
  bench.wait(10s)
  bench.report("release/build", 25)
  bench
}

test "parallel children finish with the slowest, however light it is" {
  var bench = building()
  expect bench.overall().estimate == Estimate { left: 30s }
  bench.report("release/docs", 0, 100)
  bench.wait(2s)
  bench.report("release/docs", 1)
  expect bench.overall().estimate == Estimate { left: 198s }
}

test "planned children come afterward, and are guessed from their weights" {
  var bench = building()
  bench.plan("release/test", weight: 3)
  bench.plan("release/upload/mirror")
  expect bench.overall().estimate == Estimate { left: 30s + 60s + 20s, is_rough: true }
}

test "a child with no total is guessed from its siblings, until it's overdue" {
  var bench = building()
  bench.finish("release/build")
  bench.finish("release/untimed")
  bench.report("release/sign")
  bench.wait(2s)
  expect bench.overall().estimate == Estimate { left: 3s, is_rough: true }
  bench.wait(4s)
  expect bench.overall().estimate is none
}

test "a guess never undercuts what's measured further down" {
  var bench = building()
  bench.plan("release/docs/slow", weight: 1000)
  bench.report("release/docs/slow", 0, 1000)
  bench.wait(2s)
  bench.report("release/docs/slow", 1)
  bench.report("release/docs/uncounted")
  bench.wait(5s)  // This is overdue now, so release/docs has no estimate.
  expect bench.at("release/docs/slow").estimate is not none and bench.overall().estimate is none
}

test "nothing is promised for a parent whose known children are all complete" {
  var bench = building()
  bench.finish("release/build")
  expect bench.overall().estimate is none
}

test "an abandoned task takes away the estimates above it, and no others" {
  var bench = building()
  bench.switch_to(2)
  bench.report("release/docs", 0, 100)
  bench.wait(2s)
  bench.report("release/docs", 50)
  bench.kill(2)
  expect bench.at(each("release", "release/docs")).estimate is none
  expect bench.overall().estimate is none and bench.at("release/build").estimate is not none

  bench.switch_to(3)
  bench.finish("release/docs")
  expect bench.overall().estimate is not none
}

test "a parent's own units are timed from its start, and stop at its finish" {
  var bench = Bench.new()
  bench.report("a", 0, 100)
  bench.plan("a/later", weight: 2)
  bench.wait(10s)
  bench.report("a", 25)
  expect bench.overall().estimate == Estimate { left: 30s + 80s, is_rough: true }
  bench.finish("a")
  bench.wait(5s)
  expect bench.overall().estimate == Estimate { left: 20s, is_rough: true }
}

test "a parent's own units are guessed from its children if they have no total" {
  var bench = building()
  bench.finish("release/build")
  bench.report("release/sign")
  bench.report("release/sign/key")
  bench.wait(4s)
  bench.finish("release/sign/key")
  bench.report("release/sign", 1)
  expect bench.at("release/sign").estimate == Estimate { left: 0s, is_rough: true }
}

test "a retry that starts again isn't promised the dead attempt's finish" {
  var bench = Bench.new()
  bench.report("upload", 0, 100)
  bench.wait(99s)
  bench.report("upload", 99)
  bench.kill(1)
  bench.switch_to(2)
  for done in 0..=2 {
    bench.wait(1s)
    bench.report("upload", done)
  }

  expect bench.overall().estimate == Estimate { left: 98s }
}

type Count = Int where 0 <= it <= 20
type Milliseconds = Int where 1000 <= it <= 10_000_000

// It starts `redone` units below the highest count so far, and dies after `units` more.
data Attempt { redone: Count, units: Count, unit: Milliseconds, delay: Milliseconds }

test "each steady attempt is told just what it has left, or nothing" (attempts: List<Attempt>) {
  var bench = Bench.new(), highest = 0
  for at, attempt in attempts {
    bench.switch_to(at + 1)
    bench.wait(1ms * attempt.delay)
    first = max(highest - attempt.redone, 0)
    for done in first..=first + attempt.units {
      bench.report("a", done, 10_000)
      estimate = bench.overall().estimate
      truth = Estimate { left: 1ms * attempt.unit * (10_000 - done) }
      expect estimate == truth or (estimate is none and done < first + 2)
      highest = max(highest, done)
      bench.wait(1ms * attempt.unit)
    }

    bench.kill(at + 1)
  }
}

// job usually takes a minute, of which job/build takes 40 seconds.
fn rerun() -> Bench {
  var bench = Bench.new()
  bench.learn("job", 1m)
  bench.learn("job/build", 40s)
  bench
}

test "a usual time runs down from the first report, and is ignored from twice that time on" {
  var bench = rerun(), seen = List<Estimate?>()
  bench.plan("job/build")
  for pause in [1h, 10s, 30s, 40s - 1us, 1us] {
    bench.wait(pause)
    bench.report("job/build")
    seen.push(bench.at("job/build").estimate)
  }

  expect seen.map(estimate => estimate?.left) == [40s, 30s, 0s, 0s, none]
}

test "a parent that only groups others goes by them alone" {
  var bench = rerun()
  bench.plan("job/build")
  expect bench.at("job").state == :planned and bench.overall().estimate == Estimate { left: 40s }
  bench.plan("job")
  expect bench.overall().estimate == Estimate { left: 1m }
}

test "a sibling is guessed from a usual time, and only counts as rough where it decides" {
  var bench = rerun()
  bench.report("job")
  bench.plan("job/build", weight: 4)
  if each(false, true) { bench.report("job/build") }
  bench.plan("job/new")
  expect bench.overall().estimate == Estimate { left: 1m }
  bench.plan("job/new", weight: 3)
  expect bench.overall().estimate == Estimate { left: 40s + 30s, is_rough: true }
}

test "a part that can't be guessed takes away a parent's estimate once that has begun" {
  var bench = rerun()
  bench.plan("job")
  bench.plan("job/new")
  expect bench.at("job").estimate == Estimate { left: 1m }
  bench.report("job")
  expect bench.at("job").estimate is none
}

test "a planned parent isn't expected before its timed child, if another is beyond guessing" {
  var bench = rerun()
  bench.learn("job/long", 1h)
  for path in ["job", "job/long"] { bench.plan(path) }
  bench.plan("job/new", weight: Int.max_value())
  expect bench.at("job").estimate == Estimate { left: 1h, is_rough: true }
}

test "a parent's usual time covers the gap between its steps, and ends at its finish" {
  var bench = rerun()
  bench.report("job")
  bench.wait(5s)
  bench.finish("job/build")
  expect bench.overall().estimate == Estimate { left: 55s }
  bench.learn("job/ship", 3s)
  bench.plan("job/ship")
  bench.finish("job")
  expect bench.overall().estimate == Estimate { left: 3s }
}

// Plans a child of job for each of these usual times.
fn shards(times: [Duration], workers: Workers) -> Bench {
  var bench = Bench.new()
  bench.plan("job", workers: workers)
  for at, time in times {
    bench.learn("job/{at}", time)
    bench.plan("job/{at}")
  }

  bench
}

test "workers never bring a parent in before its longest child, planned or under way" {
  var bench = shards([1s, 8s, 1s], each(2, 4, Int.max_value()))
  if each(false, true) { bench.report("job/1") }
  expect bench.at("job").estimate == Estimate { left: 8s }
}

test "workers never bring a parent in before a child that's only guessed" {
  var bench = shards([2s], 4)
  bench.plan("job/new", weight: 5)
  expect bench.at("job").estimate == Estimate { left: 10s, is_rough: true }
}

test "more children under way than there are workers still share them" {
  var bench = shards([2s, 3s], 1)
  for path in ["job/0", "job/1"] { bench.report(path) }
  expect bench.at("job").estimate == Estimate { left: 5s }
}

test "a parent's own units take a worker, as one more child would" {
  var bench = shards([4s, 4s], 2)
  bench.report("job", 0, 3)
  bench.wait(2s)
  bench.report("job", 1)
  expect bench.at("job").estimate == Estimate { left: 6s }
  bench.report("job", 1, 11)
  expect bench.at("job").estimate == Estimate { left: 20s }
}

test "workers aren't passed down, and a branch takes only one of them" {
  var bench = shards([3s, 3s], 2)
  for path in ["job/pair/a", "job/pair/b"] {
    bench.learn(path, 2s)
    bench.plan(path)
  }

  expect bench.at("job/pair").estimate == Estimate { left: 4s }
  expect bench.at("job").estimate == Estimate { left: 5s }
}

test "workers give no estimate to a parent that's blocked, or has a child beyond guessing" {
  var bench = shards([2s], 2)
  bench.switch_to(2)
  bench.report("job/new")
  expect bench.at("job").estimate == Estimate { left: 2s, is_rough: true }
  if each(false, true) { bench.kill(2) } else { bench.wait(3s) }
  expect bench.at("job").estimate is none
}

test "work that's too long for a Duration is shared out before it's cut off" {
  half = 1us * (max_micros / 2)
  expect shards([half; 6], 4).at("job").estimate == Estimate { left: half + half / 2 }
  expect shards([half; 6], 2).at("job").estimate == Estimate { left: half * 2 }
}
