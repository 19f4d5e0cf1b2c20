fn merged(reports: [Report]) -> Task {
  var task = Task.new()
  for report in reports { task.merge(report) }
  task
}

fn count(done: Units) -> Report { Report { stage: :started, done } }

test "repeated and late counts aren't added up" {
  expect merged([count(3), count(3), count(7), count(5), count(7)]).done == 7
}

test "a total can come late, and can grow" {
  expect merged([count(3)]).total is none
  expect merged([count(3), Report { stage: :started, total: 10 }, count(4)]).total == 10
  expect merged([20, 10].map(total => Report { stage: :started, total })).total == 20
}

test "a late report doesn't reopen a finished task" {
  expect merged([Report { stage: :finished }, count(3), Report { stage: :planned }]).stage
    == :finished
}

test "reaching the total doesn't finish a task" {
  expect merged([Report { stage: :started, total: 5, done: 5 }]).stage == :started
}

test "any reports give the same figures backward and twice over" (reports: List<Report>) {
  expect merged(reports).has_same_figures(merged(reports.reversed() + reports))
}
