// How long a branch has left. Its children's summaries become the parts of an estimate.
part of summary

// The fields of a summary that look ahead.
data Timing {
  own_left: Duration? = none,
  estimate: Estimate? = none,
  slowest_child: Text? = none,
  heeds_usual_time: Bool = false,
}

fn Timing.of(
  task: Task,
  children: [Summary],
  state: State,
  usual: Usual?,
  now: MonotonicTime,
) -> Timing {
  if state is :complete or state.cannot_finish() { return Timing {} }

  parts = parts_of(task, children, now)
  own_left = if task.stage is :started { task.time_left(now) } else { none }
  by_usual_time = usual?.time_left()
  estimate = if children.is_empty() {
    for_childless(own_left, by_usual_time)
  } else {
    for_parent(parts, task.workers, by_usual_time, has_begun: state is not :planned)
  }

  Timing {
    own_left,
    estimate,
    slowest_child: if slowest(parts) is some(at) { children.get(at)?.name } else { none },
    heeds_usual_time: by_usual_time is not none,
  }
}

// The children come first, in their order, and then any units of the task's own.
fn parts_of(task: Task, children: [Summary], now: MonotonicTime) -> List<Part> {
  claim result.size == children.size + if task.total is not none or task.done > 0 { 1 } else { 0 }
  claim every at, child in children {
    result[at].weight == child.weight and is_outlook_of(result[at].outlook, child)
  }

  claim if result.get(children.size) is some(own) {
    own.weight == 1 and own.outlook == own_outlook(task, now)
  }

  claim every at, child in children {
    if child.estimate is some(estimate) {
      result[at].outlook is :measured(_, same) | :expected(same) and same == estimate
    }
  }

  is_busy = is_any_at_work(children)
  var parts = children.map(child => Part {
    weight: child.weight,
    outlook: child.outlook(),
    waits_for_sibling: is_busy and child.state is :waiting,
  })

  if task.has_units() {
    parts.push(Part { weight: 1, outlook: own_outlook(task, now) })
  }

  parts
}

fn own_outlook(task: Task, now: MonotonicTime) -> Outlook {
  claim match result {
    :planned => task.stage is :implied | :planned
    :unmeasured(_) => task.stage is :started and task.time_left(now) is none
    :measured(_, own) =>
      task.stage is :started and task.time_left(now) == own.left and not own.is_rough
    :finished(_) => task.stage is :finished
    :expected(_) | :unknowable => false
  }

  (some(started_at), some(changed_at)) = (task.started_at, task.changed_at) else return :planned
  if task.stage is :finished { return :finished(changed_at - started_at) }
  left = task.time_left(now) else return :unmeasured(now - started_at)
  :measured(now - started_at, Estimate { left })
}

fn Summary.outlook(self) -> Outlook {
  claim is_outlook_of(result, self)

  if @state is :planned {
    return if @estimate is some(estimate) { :expected(estimate) } else { :planned }
  }

  (some(elapsed), some(since_change)) =
    (@since_start, @since_change) else panic("work that has begun has its times")
  if @estimate is some(estimate) { return :measured(elapsed, estimate) }
  if @state is :complete { return :finished(elapsed - since_change) }

  // A guess from this task's weight could undercut what's known about the work inside it.
  if @children.any(child => child.state is not :planned | :complete or child.estimate is not none) {
    return :unknowable
  }

  :unmeasured(elapsed)
}

// The rest of this file is only for the claims, and is never run.

spec fn is_outlook_of(outlook: Outlook, summary: Summary) -> Bool {
  lacks_estimate = summary.estimate is none and summary.state is not :planned | :complete
  is_idle_inside = every child in summary.children {
    child.state is :planned | :complete and child.estimate is none
  }

  match outlook {
    :planned => summary.state is :planned and summary.estimate is none
    :expected(estimate) => summary.state is :planned and summary.estimate == estimate
    :unmeasured(elapsed) => lacks_estimate and is_idle_inside and summary.since_start == elapsed
    :measured(elapsed, estimate) => summary.estimate == estimate and summary.since_start == elapsed
    :finished(took) => summary.state is :complete
      and (summary.since_start, summary.since_change) is (some(age), some(quiet))
      and took == age - quiet
    :unknowable => lacks_estimate and not is_idle_inside
  }
}
