// Which state a branch is in, and when its silence is a stall.
part of summary

pub type State =
  | planned
  | running
  | waiting    // It's between two of its steps, and its job hasn't hung there.
  | stalled    // There has been no news from anywhere in it for too long, and no quiet is expected.
  | abandoned  // Its process died before it finished.
  | blocked    // Something below it is abandoned.
  | complete

pub fn State.cannot_finish(self) -> Bool { self is :abandoned | :blocked }

fn state_of(
  task: Task,
  children: [Summary],
  since_change: Duration?,
  expects_quiet: Bool,
  context: Context,
  conditions: Conditions,
) -> State {
  if is_abandoned(task, conditions.alive) { return :abandoned }
  if children.any(child => child.state.cannot_finish()) { return :blocked }

  has_no_work_left = task.stage is :finished or (task.stage is :implied and children.size > 0)
  if has_no_work_left and children.all(child => child.state is :complete) { return :complete }
  has_begun =
    task.stage is :started | :finished or children.any(child => child.state is not :planned)
  if not has_begun { return :planned }
  is_at_work = task.stage is :started or is_any_at_work(children)
  if context is :in_line and not is_at_work { return :waiting }
  if expects_quiet { return :running }
  if since_change is some(quiet) and quiet >= conditions.stall_after { :stalled } else { :running }
}

fn is_abandoned(task: Task, alive: Set<ProcessId>) -> Bool {
  task.is_open() and not (process_of(task, alive) is some(process) and alive.has(process))
}

// The task's holder, or else its first planner that's alive, or else its last.
fn process_of(task: Task, alive: Set<ProcessId>) -> ProcessId? {
  task.process else task.planners.first_where(each => alive.has(each)) else task.planners.last()
}

// Among branches that may wait, only one that has something under way is running or stalled.
fn is_any_at_work(children: [Summary]) -> Bool {
  children.any(child => child.state is :running | :stalled)
}

// A step with nothing to count has no news to give while its usual time holds.
fn is_quiet_expected(task: Task, children: [Summary], usual: Usual?) -> Bool {
  if not children.is_empty() { return children.any(child => child.expects_quiet) }
  task.stage is :started and not task.has_units() and usual?.time_left() is not none
}

fn time_since_news(task: Task, children: [Summary], now: MonotonicTime) -> Duration? {
  claim (result is none)
    == (task.changed_at is none and children.all(child => child.since_change is none))
  claim every span: Duration {
    is_within(result, span)
      == ((task.changed_at is some(moment) and now - moment < span)
        or children.any(child => is_within(child.since_change, span)))
  }

  ages(task.changed_at, children, child => child.since_change, now).min()
}

fn time_since_start(task: Task, children: [Summary], now: MonotonicTime) -> Duration? {
  claim (result is none)
    == (task.started_at is none and children.all(child => child.since_start is none))

  ages(task.started_at, children, child => child.since_start, now).max()
}

// How long ago something happened, for the task and for each child that it has happened to.
fn ages(
  own: MonotonicTime?,
  children: [Summary],
  age_of: fn(Summary) -> Duration?,
  now: MonotonicTime,
) -> List<Duration> {
  var found = children.filter_map(age_of)
  if own is some(moment) { found.push(now - moment) }
  found
}

// The rest of this file is only for the claims, and is never run.

spec fn true_state(node: Node, context: Context, conditions: Conditions) -> State {
  if has_lost_process(node.task, conditions.alive) { return :abandoned }
  if has_lost_any_process(node, conditions.alive) { return :blocked }
  if is_all_finished(node) { return :complete }
  if not has_any_begun(node) { return :planned }
  if context is :in_line and is_between_steps(node, conditions.alive) { return :waiting }
  if has_quiet_step(node, conditions) { return :running }
  if has_news_within(node, conditions.now, conditions.stall_after) { :running } else { :stalled }
}

// True if every task in the branch has reported that it's finished. An implied one only groups its
// children, and so needs no report.
spec fn is_all_finished(node: Node) -> Bool {
  (node.task.stage is :finished or (node.task.stage is :implied and node.children.size > 0))
    and every _, child in node.children { is_all_finished(child) }
}

spec fn has_lost_process(task: Task, alive: Set<ProcessId>) -> Bool {
  match task.stage {
    :planned => every planner in task.planners { not alive.has(planner) }
    :started => not (task.process is some(process) and alive.has(process))
    :implied | :finished => false
  }
}

spec fn has_lost_any_process(node: Node, alive: Set<ProcessId>) -> Bool {
  has_lost_process(node.task, alive)
    or any _, child in node.children { has_lost_any_process(child, alive) }
}

spec fn has_any_begun(node: Node) -> Bool {
  node.task.stage is :started | :finished or any _, child in node.children { has_any_begun(child) }
}

spec fn has_any_under_way(node: Node) -> Bool {
  claim if result { has_any_begun(node) and not is_all_finished(node) }

  node.task.stage is :started or any _, child in node.children { has_any_under_way(child) }
}

pub spec fn is_between_steps(node: Node, alive: Set<ProcessId>) -> Bool {
  has_any_begun(node)
    and not is_all_finished(node)
    and not has_lost_any_process(node, alive)
    and not has_any_under_way(node)
}

spec fn has_news_within(node: Node, now: MonotonicTime, span: Duration) -> Bool {
  (node.task.changed_at is some(moment) and now - moment < span)
    or any _, child in node.children { has_news_within(child, now, span) }
}

spec fn is_within(age: Duration?, span: Duration) -> Bool { age is some(known) and known < span }

// True if the task is under way with nothing to count, and hasn't yet had twice its usual time.
spec fn is_quiet_step(node: Node, conditions: Conditions) -> Bool {
  task = node.task
  task.stage is :started
    and node.children.size == 0
    and task.total is none
    and task.done == 0
    and (task.key, task.started_at) is (some(key), some(start))
    and conditions.history.usual_time(key) is some(usual)
    and (conditions.now - start).micros() < 2 * usual.micros()
}

spec fn has_quiet_step(node: Node, conditions: Conditions) -> Bool {
  claim if result { has_any_under_way(node) }

  is_quiet_step(node, conditions)
    or any _, child in node.children { has_quiet_step(child, conditions) }
}
