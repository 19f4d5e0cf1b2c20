// Works out how each branch of the board stands.
part proofs/summary

import json { Json }
import time
import ./board { Node, node_at }
import ./estimate { Estimate, Outlook, Part, combine, for_parent, slowest }
import ./history { History }
import ./processes { Pid, ProcessId }
import ./task { Stage, Task, Units, Weight, Workers }
import ./usual { Usual }

pub const whole = 1_000_000

// The share of a branch that's done, always rounded down.
pub type Millionths = Int where 0 <= it <= whole

pub type State =
  | planned
  | running
  | waiting    // It's between two of its steps, and its job hasn't hung there.
  | stalled    // There has been no news from anywhere in it for too long, and no quiet is expected.
  | abandoned  // Its process died before it finished.
  | blocked    // Something below it is abandoned.
  | complete

pub fn State.cannot_finish(self) -> Bool { self is :abandoned | :blocked }

// How a branch's place on the board decides its state, if it's between steps.
pub type Context =
  | root
  | watched  // Silence stalls it. It's at the top level, or its parent has hung between steps.
  | in_line  // It's waiting its turn.

// What a summary needs to know besides the reports.
pub data Conditions {
  now: MonotonicTime,
  alive: Set<ProcessId>,
  stall_after: Duration,
  history: read History,
}

// How a task stands, together with everything below it.
pub type Summary {
  pub readonly name: Text,
  pub readonly state: State,
  pub readonly stage: Stage,  // what the task has said of its own work
  pub readonly pid: Pid?,
  pub readonly weight: Weight,
  pub readonly millionths: Millionths,
  pub readonly done: Units,
  pub readonly total: Units?,
  pub readonly workers: Workers?,
  pub readonly since_start: time.Seconds?,   // since work began anywhere in the branch
  pub readonly since_change: time.Seconds?,  // since there was news from anywhere in it
  pub readonly own_left: time.Seconds?,      // what its own units have left, if it has a pace
  pub readonly estimate: Estimate?,
  pub readonly usual: time.Seconds?,  // its usual time, until it has finished
  pub readonly overdue: Bool?,  // It's none in place of false, which leaves it out of the JSON.
  // none if no child can hold it up, or its own units are slower
  pub readonly slowest_child: Text?,
  pub readonly children: List<Summary>,
  pub readonly heeds_usual_time: Bool = false,  // It has a usual time that isn't ignored.
  expects_quiet: Bool = false,                  // Something in it is expected to be quiet.
}
  // A parent is never complete while a child isn't, and only what's complete is at 100%.
  claim if @state is :complete {
    every child in @children { child.state is :complete }
  }
  claim (@millionths == whole) == (@state is :complete)
  // Work that has begun has its times, and so does a task that has reported.
  claim if @state is :running | :waiting | :stalled | :complete { @since_start is not none }
  claim if @state is :abandoned { @stage is :planned | :started }
  claim if @state is :planned { @since_start is none }
  claim if @since_start is not none or @stage is not :implied { @since_change is not none }
  // Only work that can finish has a finishing time, and it's never before a child's.
  claim if @state is :abandoned | :blocked | :complete { @estimate is none }
  claim if @state is :planned | :abandoned | :blocked | :complete { @own_left is none }
  claim if @estimate is some(own) {
    every child in @children {
      if child.estimate is some(below) { below.left <= own.left }
    }
  }

pub Summary is Json {
  since_start as "seconds_since_start"
  since_change as "seconds_since_change"
  own_left as "own_seconds_left"
  usual as "usual_seconds"
  skip heeds_usual_time
  skip expects_quiet
}

// True if every task in the branch has reported that it's finished. An implied one only groups its
// children, and so needs no report.
spec fn is_all_finished(node: Node) -> Bool {
  (node.task.stage is :finished or (node.task.stage is :implied and node.children.size > 0))
    and every _, child in node.children { is_all_finished(child) }
}

spec fn has_lost_process(task: Task, alive: Set<ProcessId>) -> Bool {
  match task.stage {
    :planned => every planner in task.planners { not alive.has(planner) }
    :started => not (task.process is some(process) and alive.has(process))
    :implied | :finished => false
  }
}

spec fn has_lost_any_process(node: Node, alive: Set<ProcessId>) -> Bool {
  has_lost_process(node.task, alive)
    or any _, child in node.children { has_lost_any_process(child, alive) }
}

spec fn has_any_begun(node: Node) -> Bool {
  node.task.stage is :started | :finished or any _, child in node.children { has_any_begun(child) }
}

spec fn has_any_under_way(node: Node) -> Bool {
  claim if result { has_any_begun(node) and not is_all_finished(node) }

  node.task.stage is :started or any _, child in node.children { has_any_under_way(child) }
}

pub spec fn is_between_steps(node: Node, alive: Set<ProcessId>) -> Bool {
  has_any_begun(node)
    and not is_all_finished(node)
    and not has_lost_any_process(node, alive)
    and not has_any_under_way(node)
}

spec fn has_news_within(node: Node, now: MonotonicTime, span: Duration) -> Bool {
  (node.task.changed_at is some(moment) and now - moment < span)
    or any _, child in node.children { has_news_within(child, now, span) }
}

// True if the task is under way with nothing to count, and hasn't yet had twice its usual time.
spec fn is_quiet_step(node: Node, conditions: Conditions) -> Bool {
  task = node.task
  task.stage is :started
    and node.children.size == 0
    and task.total is none
    and task.done == 0
    and (task.key, task.started_at) is (some(key), some(start))
    and conditions.history.usual_time(key) is some(usual)
    and (conditions.now - start).micros() < 2 * usual.micros()
}

spec fn has_quiet_step(node: Node, conditions: Conditions) -> Bool {
  claim if result { has_any_under_way(node) }

  is_quiet_step(node, conditions)
    or any _, child in node.children { has_quiet_step(child, conditions) }
}

spec fn is_within(age: Duration?, span: Duration) -> Bool { age is some(known) and known < span }

// The weighted mean of the children's progress, and of any units of the task's own.
spec fn weighted_mean(task: Task, children: [Summary]) -> Int {
  own_weight = if task.total is not none or task.done > 0 { 1 } else { 0 }
  weights = own_weight + children.sum(child => child.weight)
  weighted = own_weight * own_share(task) + children.sum(child => child.weight * child.millionths)
  if weights == 0 { 0 } else { weighted / weights }
}

spec fn own_share(task: Task) -> Int {
  if task.stage is :finished { return whole }
  total = task.total else return 0
  if task.done == 0 { 0 } else if task.done >= total { whole } else { task.done * whole / total }
}

spec fn true_state(node: Node, context: Context, conditions: Conditions) -> State {
  if has_lost_process(node.task, conditions.alive) { return :abandoned }
  if has_lost_any_process(node, conditions.alive) { return :blocked }
  if is_all_finished(node) { return :complete }
  if not has_any_begun(node) { return :planned }
  if context is :in_line and is_between_steps(node, conditions.alive) { return :waiting }
  if has_quiet_step(node, conditions) { return :running }
  if has_news_within(node, conditions.now, conditions.stall_after) { :running } else { :stalled }
}

spec fn has_figures_of(summary: Summary, task: Task) -> Bool {
  summary.stage == task.stage
    and (summary.pid == task.process?.pid
      or any planner in task.planners { summary.pid == planner.pid })
    and summary.done == task.done
    and summary.total == task.total
    and summary.workers == task.workers
    and summary.weight == (task.weight else 1)
    and (summary.state is :complete
      or summary.millionths == min(weighted_mean(task, summary.children), whole - 1))
}

// True if each task in the branch is shown in its place, with its own figures and the right state.
pub spec fn shows(summary: Summary, node: Node, context: Context, conditions: Conditions) -> Bool {
  entries = node.children.entry_list()
  has_figures_of(summary, node.task)
    and summary.state == true_state(node, context, conditions)
    and summary.children.size == entries.size
    and every at, child in summary.children {
      child.name == entries[at].key
        and shows(child, entries[at].value, context.inside(node, conditions), conditions)
    }
}

spec fn has_hung(node: Node, context: Context, conditions: Conditions) -> Bool {
  true_state(node, context, conditions) is :stalled
    and every _, child in node.children { not has_any_under_way(child) }
}

// The context of a branch's children.
fn Context.inside(self, node: Node, conditions: Conditions) -> Context {
  claim result is not :root
  claim if self is :in_line and node.task.stage is not :started { result is :in_line }

  // Only the top level never waits.
  claim if self is :root { result is :watched }

  // Below it, a branch that's between steps is stalled exactly when its parent is stalled and none
  // of its siblings has anything under way.
  claim every _, child in node.children {
    if self is not :root and is_between_steps(child, conditions.alive) {
      true_state(child, result, conditions)
        == if has_hung(node, self, conditions) { :stalled } else { :waiting }
    }
  }

  if self is :root { return :watched }

  // Either this branch is waiting too, or one of its children is at work.
  if self is :in_line and node.task.stage is not :started { return :in_line }
  if node.children.any((_, child) => is_under_way(child)) { return :in_line }
  if is_silent(node, conditions) { :watched } else { :in_line }
}

// True if the summary has a branch at `names` that shows `node` in this context.
spec fn shows_at(
  summary: Summary,
  names: [Text],
  node: Node,
  context: Context,
  conditions: Conditions,
) -> Bool {
  decreases names.size

  if names.size == 0 { return shows(summary, node, context, conditions) }
  any child in summary.children {
    child.name == names[0] and shows_at(child, names[1..], node, context, conditions)
  }
}

// The context of the branch that `names` leads to from `node`.
pub fn Context.below(self, node: Node, names: [Text], conditions: Conditions) -> Context {
  claim never panics except ["deep recursion"]
  claim if names.is_empty() { result == self }
  claim if node_at(node, names) is not none {
    (result is :root) == (self is :root and names.is_empty())
      and if self is :root and names.size == 1 { result is :watched }
  }

  // It's the context that the branch has in a summary of all of `node`.
  claim every summary: Summary {
    if shows(summary, node, self, conditions) and node_at(node, names) is some(branch) {
      shows_at(summary, names, branch, result, conditions)
    }
  }

  [name, ..] = names else return self
  child = node.children.get(name) else return self
  @inside(node, conditions).below(child, names[1..], conditions)
}

fn is_under_way(node: Node) -> Bool {
  claim never panics except ["deep recursion"]
  claim result == has_any_under_way(node)

  node.task.stage is :started or node.children.any((_, child) => is_under_way(child))
}

// True if the branch has had no news for too long, and no death explains that.
fn is_silent(node: Node, conditions: Conditions) -> Bool {
  claim never panics except ["deep recursion"]
  claim result
    == not (has_news_within(node, conditions.now, conditions.stall_after)
      or has_lost_any_process(node, conditions.alive))

  has_news =
    node.task.changed_at is some(moment) and conditions.now - moment < conditions.stall_after
  not has_news
    and not is_abandoned(node.task, conditions.alive)
    and node.children.all((_, child) => is_silent(child, conditions))
}

pub fn summarize(name: Str, node: Node, context: Context, conditions: Conditions) -> Summary {
  claim never panics except ["deep recursion"]
  claim (result.state is :complete) == is_all_finished(node)
  claim (result.state is :abandoned) == has_lost_process(node.task, conditions.alive)
  claim (result.state is :abandoned | :blocked) == has_lost_any_process(node, conditions.alive)
  claim result.name == name and result.done == node.task.done

  // However long its steps usually take, a job that hangs is shown as stalled in the end.
  claim if context is not :in_line
      and not has_news_within(node, conditions.now, conditions.stall_after)
      and not has_quiet_step(node, conditions) {
    result.state is not :running | :waiting
  }

  // No child is left out, so the claims on Summary cover the whole branch.
  claim result.children.map(child => child.name) == node.children.keys()

  // A silence is measured from the latest news anywhere in the branch.
  claim every span: Duration {
    is_within(result.since_change, span) == has_news_within(node, conditions.now, span)
  }

  claim (result.since_start is not none) == has_any_begun(node)
  claim result.expects_quiet == has_quiet_step(node, conditions)
  claim result.state == true_state(node, context, conditions)
  claim has_figures_of(result, node.task)
  claim shows(result, node, context, conditions)

  // A parent that can finish gets whatever estimate its parts and its usual time give.
  spec usual_left = Usual.of(node.task, conditions.history, conditions.now)?.time_left()
  claim if result.state is :planned | :running | :waiting | :stalled and result.children.size > 0 {
    result.estimate == for_parent(
      parts_of(node.task, result.children, conditions.now),
      node.task.workers,
      usual_left,
      result.state is not :planned,
    )
  }

  // Any other task goes by its pace, or else by its usual time, and neither is rough.
  claim if result.state is :planned | :running | :stalled and result.children.is_empty() {
    result.estimate?.left == (node.task.time_left(conditions.now) else usual_left)
      and result.estimate?.is_rough != true
  }

  inside = context.inside(node, conditions)
  var children = List<Summary>()
  for child_name, child in node.children {
    children.push(summarize(child_name, child, inside, conditions))
  }

  task = node.task
  now = conditions.now
  prove children.any(child => child.since_start is not none)
    == any _, child in node.children { has_any_begun(child) }
  prove every span: Duration {
    children.any(child => is_within(child.since_change, span))
      == any _, child in node.children { has_news_within(child, now, span) }
  }

  prove if inside is :in_line and not has_lost_any_process(node, conditions.alive) {
    is_any_at_work(children) == any _, child in node.children { has_any_under_way(child) }
  }

  since_change = time_since_news(task, children, now)
  usual = Usual.of(task, conditions.history, now)
  expects_quiet = if children.is_empty() {
    task.stage is :started and not task.has_units() and usual?.time_left() is not none
  } else {
    children.any(child => child.expects_quiet)
  }

  state = state_of(task, children, since_change, expects_quiet, context, conditions)
  will_finish = state is :planned | :running | :waiting | :stalled
  parts: List<Part> = if will_finish { parts_of(task, children, now) } else { [] }
  by_usual_time = if will_finish { usual?.time_left() } else { none }

  Summary {
    name,
    state,
    stage: task.stage,
    pid: process_of(task, conditions.alive)?.pid,
    weight: task.weight else 1,
    millionths: if state is :complete { whole } else { min(progress(task, children), whole - 1) },
    done: task.done,
    total: task.total,
    workers: task.workers,
    since_start: time_since_start(task, children, now),
    since_change,
    own_left: if state is :running | :stalled and task.stage is :started {
      task.time_left(now)
    } else {
      none
    },
    estimate: if children.is_empty() {
      combine(parts) else by_usual_time.map(left => Estimate { left })
    } else {
      for_parent(parts, task.workers, by_usual_time, has_begun: state is not :planned)
    },
    usual: usual?.time,
    overdue: if usual?.is_overdue() is some(true) { true } else { none },
    slowest_child: if slowest(parts) is some(at) { children.get(at)?.name } else { none },
    children,
    heeds_usual_time: by_usual_time is not none,
    expects_quiet,
  }
}

// The task's holder, or else its first planner that's alive, or else its last.
fn process_of(task: Task, alive: Set<ProcessId>) -> ProcessId? {
  task.process else task.planners.first_where(each => alive.has(each)) else task.planners.last()
}

fn is_abandoned(task: Task, alive: Set<ProcessId>) -> Bool {
  task.is_open() and not (process_of(task, alive) is some(process) and alive.has(process))
}

// Among branches that may wait, only one that has something under way is running or stalled.
fn is_any_at_work(children: [Summary]) -> Bool {
  children.any(child => child.state is :running | :stalled)
}

fn time_since_news(task: Task, children: [Summary], now: MonotonicTime) -> Duration? {
  claim (result is none)
    == (task.changed_at is none and children.all(child => child.since_change is none))
  claim every span: Duration {
    is_within(result, span)
      == ((task.changed_at is some(moment) and now - moment < span)
        or children.any(child => is_within(child.since_change, span)))
  }

  ages(task.changed_at, children, child => child.since_change, now).min()
}

fn time_since_start(task: Task, children: [Summary], now: MonotonicTime) -> Duration? {
  claim (result is none)
    == (task.started_at is none and children.all(child => child.since_start is none))

  ages(task.started_at, children, child => child.since_start, now).max()
}

// How long ago something happened, for the task and for each child that it has happened to.
fn ages(
  own: MonotonicTime?,
  children: [Summary],
  age_of: fn(Summary) -> Duration?,
  now: MonotonicTime,
) -> List<Duration> {
  var found = children.filter_map(age_of)
  if own is some(moment) { found.push(now - moment) }
  found
}

fn state_of(
  task: Task,
  children: [Summary],
  since_change: Duration?,
  expects_quiet: Bool,
  context: Context,
  conditions: Conditions,
) -> State {
  if is_abandoned(task, conditions.alive) { return :abandoned }
  if children.any(child => child.state.cannot_finish()) { return :blocked }

  has_no_work_left = task.stage is :finished or (task.stage is :implied and children.size > 0)
  if has_no_work_left and children.all(child => child.state is :complete) { return :complete }
  has_begun =
    task.stage is :started | :finished or children.any(child => child.state is not :planned)
  if not has_begun { return :planned }
  is_at_work = task.stage is :started or is_any_at_work(children)
  if context is :in_line and not is_at_work { return :waiting }
  if expects_quiet { return :running }
  if since_change is some(quiet) and quiet >= conditions.stall_after { :stalled } else { :running }
}

// The weighted mean of the children's progress. Units that the task counts itself join them as one
// more part, of weight 1.
fn progress(task: Task, children: [Summary]) -> Millionths {
  proved require children.size <= 1 << 32  // A Map holds no more.
  claim never panics
  claim result == weighted_mean(task, children)

  // No weights can put a parent ahead of all its parts, or behind them all.
  claim every mark: Millionths {
    if own_share(task) <= mark and children.all(child => child.millionths <= mark) {
      result <= mark
    }
  }

  claim every mark: Millionths {
    if (not task.has_units() or own_share(task) >= mark)
        and children.size > 0
        and children.all(child => child.millionths >= mark) {
      result >= mark
    }
  }

  var weights: i128 = 0, weighted: i128 = 0
  if task.has_units() {
    weights = 1
    weighted = own_progress(task)
  }

  for at, child in children {
    invariant 0 <= weights <= 1 + at * Int.max_value() and 0 <= weighted <= weights * whole

    weights += child.weight
    weighted += i128(child.weight) * child.millionths
  }

  if weights == 0 { 0 } else { Int(weighted / weights) }
}

fn own_progress(task: Task) -> Millionths {
  claim result == own_share(task)

  if task.stage is :finished { return whole }
  total = task.total else return 0
  if task.done == 0 { return 0 }
  task.done.mul_div(whole, max(total, task.done), :floor) else panic("a share fits in an Int")
}

// The children come first, in their order, and then any units of the task's own.
fn parts_of(task: Task, children: [Summary], now: MonotonicTime) -> List<Part> {
  claim result.size == children.size + if task.total is not none or task.done > 0 { 1 } else { 0 }
  claim every at, child in children {
    result[at].weight == child.weight and is_outlook_of(result[at].outlook, child)
  }

  claim if result.get(children.size) is some(own) {
    own.weight == 1 and own.outlook == own_outlook(task, now)
  }

  claim every at, child in children {
    if child.estimate is some(estimate) {
      result[at].outlook is :measured(_, same) | :expected(same) and same == estimate
    }
  }

  is_busy = is_any_at_work(children)
  var parts = children.map(child => Part {
    weight: child.weight,
    outlook: child.outlook(),
    waits_for_sibling: is_busy and child.state is :waiting,
  })

  if task.has_units() {
    parts.push(Part { weight: 1, outlook: own_outlook(task, now) })
  }

  parts
}

fn own_outlook(task: Task, now: MonotonicTime) -> Outlook {
  claim match result {
    :planned => task.stage is :implied | :planned
    :unmeasured(_) => task.stage is :started and task.time_left(now) is none
    :measured(_, own) =>
      task.stage is :started and task.time_left(now) == own.left and not own.is_rough
    :finished(_) => task.stage is :finished
    :expected(_) | :unknowable => false
  }

  (some(started_at), some(changed_at)) = (task.started_at, task.changed_at) else return :planned
  if task.stage is :finished { return :finished(changed_at - started_at) }
  left = task.time_left(now) else return :unmeasured(now - started_at)
  :measured(now - started_at, Estimate { left })
}

spec fn is_outlook_of(outlook: Outlook, summary: Summary) -> Bool {
  lacks_estimate = summary.estimate is none and summary.state is not :planned | :complete
  is_idle_inside = every child in summary.children {
    child.state is :planned | :complete and child.estimate is none
  }

  match outlook {
    :planned => summary.state is :planned and summary.estimate is none
    :expected(estimate) => summary.state is :planned and summary.estimate == estimate
    :unmeasured(elapsed) => lacks_estimate and is_idle_inside and summary.since_start == elapsed
    :measured(elapsed, estimate) => summary.estimate == estimate and summary.since_start == elapsed
    :finished(took) => summary.state is :complete
      and (summary.since_start, summary.since_change) is (some(age), some(quiet))
      and took == age - quiet
    :unknowable => lacks_estimate and not is_idle_inside
  }
}

fn Summary.outlook(self) -> Outlook {
  claim is_outlook_of(result, self)

  if @state is :planned {
    return if @estimate is some(estimate) { :expected(estimate) } else { :planned }
  }

  (some(elapsed), some(since_change)) =
    (@since_start, @since_change) else panic("work that has begun has its times")
  if @estimate is some(estimate) { return :measured(elapsed, estimate) }
  if @state is :complete { return :finished(elapsed - since_change) }

  // A guess from this task's weight could undercut what's known about the work inside it.
  if @children.any(child => child.state is not :planned | :complete or child.estimate is not none) {
    return :unknowable
  }

  :unmeasured(elapsed)
}
