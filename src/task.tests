fn second(number: Int) -> MonotonicTime { MonotonicTime.distant_past() + 1s * number }

// The reports come a second apart.
fn merged(reports: [Report]) -> Task {
  var task = Task.new()
  for index, report in reports { task.merge(report, second(index)) }
  task
}

fn count(done: Units) -> Report { Report { stage: :started, done } }

test "repeated and late counts aren't added up" {
  expect merged([count(3), count(3), count(7), count(5), count(7)]).done == 7
}

test "a total can come late, and can grow" {
  expect merged([count(3)]).total is none
  expect merged([count(3), Report { stage: :started, total: 10 }, count(4)]).total == 10
  expect merged([20, 10].map(total => Report { stage: :started, total })).total == 20
}

test "the largest number of workers stands, and only a larger one is news" {
  given: List<Workers?> = [none, 2, 3, 3, 1, none]
  task = merged(given.map(workers => Report { stage: :started, workers }))
  expect task.workers == 3 and task.changed_at == second(2)
}

test "a late report doesn't reopen a finished task" {
  expect merged([Report { stage: :finished }, count(3), Report { stage: :planned }]).stage
    == :finished
}

test "reaching the total doesn't finish a task" {
  expect merged([Report { stage: :started, total: 5, done: 5 }]).stage == :started
}

test "any reports give the same figures backward and twice over" (reports: List<Report>) {
  expect merged(reports).has_same_figures(merged(reports.reversed() + reports))
}

const script = ProcessId { pid: 900, start_time: 10 }
const worker = ProcessId { pid: 901, start_time: 10 }
const retry = ProcessId { pid: 5, start_time: 20 }

fn count_from(process: ProcessId?, done: Units) -> Report {
  Report { stage: :started, process, done }
}

test "a task belongs to its youngest worker, whichever report comes first" {
  plan = Report { stage: :planned, process: script }
  for reports in [[plan, count_from(worker, 0)], [count_from(script, 0), count_from(worker, 0)]] {
    expect merged(reports).process == worker and merged(reports.reversed()).process == worker
  }

  expect merged([count_from(worker, 7), count_from(retry, 1), count_from(worker, 7)]).process
    == retry
}

test "a script gets its task back from a subshell by counting on" {
  expect merged([count_from(script, 0), count_from(worker, 3), count_from(script, 4)]).process
    == script

  // If the task has never been the script's, that takes two counts.
  expect merged([count_from(worker, 3), count_from(script, 4)]).process == worker
  expect merged([count_from(worker, 3), count_from(script, 4), count_from(script, 5)]).process
    == script
}

test "a report from a dead process takes a task from its planner, but not from a worker" {
  expect merged([Report { stage: :planned, process: script }, count_from(none, 1)]).process is none
  expect merged([count_from(retry, 1), count_from(none, 9)]).process == retry
}

test "counts from before the total was known still give the pace" {
  expect merged([count(0), count(2)]).time_left(second(1)) is none
  expect merged([count(0), count(2), Report { stage: :started, total: 12 }]).time_left(second(1))
    == 5s
}

test "a repeat isn't news, but a retry that's catching up is" {
  first_try = [count_from(worker, 7), count_from(worker, 7), count_from(worker, 6)]
  expect merged(first_try).changed_at == second(0)
  expect merged(first_try + [count_from(retry, 1), count_from(retry, 2)]).changed_at == second(4)
}

test "a task's time runs from its start to its finish" {
  task = merged([Report { stage: :planned }, count(1), Report { stage: :finished }, count(2)])
  expect task.started_at == second(1) and task.changed_at == second(2)
}

test "a supervisor doesn't inherit a task along with a dead script's last report" {
  supervisor = ProcessId { pid: 1, start_time: 0 }
  first_try = [count_from(worker, 3), count_from(supervisor, 4)]
  expect merged(first_try).process == worker and merged(first_try).done == 4
  expect merged(first_try + [count_from(retry, 5), count_from(supervisor, 6)]).process == retry
}

test "a stranger's count doesn't cost another process its turn" {
  supervisor = ProcessId { pid: 1, start_time: 0 }
  interrupted = [count_from(worker, 3), count_from(supervisor, 4), count_from(script, 5)]
  expect merged([count_from(script, 0)] + interrupted).process == script
  expect merged(interrupted + [count_from(supervisor, 6)]).process == supervisor
}
