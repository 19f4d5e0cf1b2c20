// A plain model of the board, written from README.md and NOTES.md. It has no tree, and shares no
// logic with the program.
import ./processes { ProcessId }
import ./task { Units, Weight, Workers }

pub const longest = 1us * (1 << 60)
pub const stall_after = 30s

// Some names are used twice, so that a task can be mistaken for another.
pub table Place | path: Str {
  a             | "a"
  a_b           | "a/b"
  a_c           | "a/c"
  a_b_d         | "a/b/d"
  a_b_a         | "a/b/a"
  b             | "b"
  a_c_d         | "a/c/d"
  a_b_d_e       | "a/b/d/e"
}

pub type Kind = plan | report | finish

// `process` is none if it was already dead.
pub data Message {
  kind: Kind,
  process: ProcessId?,
  weight: Weight?,
  total: Units?,
  done: Units,
  workers: Workers?,
}

// Times are counted from the start of the test.
pub data News { at: Duration, has_begun: Bool }
pub data Count { at: Duration, done: Int }

// All that one task has been told since it was last forgotten.
pub data TaskLog {
  messages: List<Message> = [],
  holder: ProcessId? = none,
  last_holders: List<ProcessId> = [],
  raisers: List<ProcessId> = [],  // who has raised the count since it changed hands, with repeats
  holders_count: Int = 0,
  is_behind: Bool = false,  // The holder came after another, and hasn't yet reached its count.
  news: List<News> = [],
  counts: List<Count> = [],    // those of the latest attempt, since any scan
  began_at: Duration? = none,  // its first `report`, unless a `finish` came first
  lost_a_holder: Bool = false,
}

pub fn TaskLog.has(self, kind: Kind) -> Bool { @messages.any(message => message.kind == kind) }
pub fn TaskLog.done(self) -> Int { @messages.map(message => message.done).max() else 0 }
pub fn TaskLog.total(self) -> Int? { @messages.filter_map(message => message.total).max() }
pub fn TaskLog.weight(self) -> Int? { @messages.filter_map(message => message.weight).max() }
pub fn TaskLog.workers(self) -> Int? { @messages.filter_map(message => message.workers).max() }
fn TaskLog.furthest(self) -> Int { @messages.map(message => Int(message.kind)).max() else -1 }
fn TaskLog.is_only_planned(self) -> Bool { @messages.all(message => message.kind is :plan) }

fn TaskLog.is_under_way(self) -> Bool { @has(:report) and not @has(:finish) }

fn TaskLog.planners(self) -> List<ProcessId> {
  Set.of(@messages.filter_map(message => message.process)).keys()
}

fn TaskLog.add(edit self, message: Message, now: Duration) {
  before = copy self
  is_level = Int(message.kind) == @furthest()
  is_work = message.kind is not :plan
  var takes_over = is_work and Int(message.kind) > @furthest()
  if is_work and is_level and message.process is some(sender) and sender != @holder {
    takes_over = sender.start_time > (@holder?.start_time else -1)
    if message.done > @done() {
      @raisers.push(sender)
      needed = if @last_holders.has(sender) { 1 } else { 2 }
      takes_over = takes_over or @raisers.count(each => each == sender) >= needed
    }
  }

  @messages.push(message)
  if takes_over {
    @last_holders = if before.is_only_planned() {
      before.planners()
    } else {
      [@holder].filter_map(each => each)
    }

    @holder = message.process
    @raisers.clear()
    @holders_count = 0
    if @is_behind or @done() == before.done() { @counts.clear() }
    @is_behind = before.has(:report)
  }

  // Until it counts, a task that's given more to do was only finding out how much there is.
  if before.is_under_way() and before.done() == 0 and @total() != before.total() { @counts.clear() }

  if message.process == @holder { @holders_count = max(@holders_count, message.done) }
  @is_behind = @is_behind and @holders_count < @done()
  if @is_behind and @holders_count > 0 { @counts.push(Count { at: now, done: @holders_count }) }
  if @has(:report) and not @is_behind { @counts.push(Count { at: now, done: @done() }) }
  if not before.has(:finish) and (takes_over or @figures() != before.figures()) {
    @news.push(News { at: now, has_begun: @has(:report) or @has(:finish) })
  }
}

fn TaskLog.figures(self) -> List<Int?> {
  planners = if @is_only_planned() { @planners().size } else { 0 }
  [@furthest(), planners, @done(), @total(), @weight(), @workers(), @holders_count]
}

pub fn TaskLog.has_units(self) -> Bool { @total() is not none or @done() > 0 }

// The seconds that its own units have left, at its recent pace.
pub fn TaskLog.seconds_left(self, now: Duration) -> F64? {
  var counts = copy @counts
  counts.dedup_by(count => count.done)
  var marks: List<Count> = [try counts.first()]  // counts that are at least a minute apart
  for count in counts {
    if count.at - marks[marks.size - 1].at >= 1m { marks.push(count) }
  }

  (first, last) = (marks.last_items(2)[0], counts[counts.size - 1])
  units_left = (try @total()) - last.done
  if last.at - first.at < 1s or units_left < 0 { return none }
  unit = (last.at - first.at).float_seconds() / F64(last.done - first.done)
  seconds = unit * F64(units_left)
  if seconds > longest.float_seconds() { return none }
  max(seconds - min(unit, (now - last.at).float_seconds()), 0.0)
}

pub data Model {
  tasks: Map<Text, TaskLog> = Map(),
  alive: List<ProcessId> = [],
  now: Duration = 0s,
  runs: Map<Text, List<Duration>> = Map(),  // all that were ever learned and not cleared
}

fn is_inside(path: Str, branch: Str) -> Bool {
  branch.is_empty() or "{path}/".starts_with("{branch}/")
}

pub fn Model.log(self, path: Str) -> TaskLog { @tasks.get(path) else TaskLog {} }

// The tasks at or below `branch` that have reported.
pub fn Model.inside(self, branch: Str) -> List<Text> {
  @tasks.keys().filter(path => is_inside(path, branch))
}

pub fn Model.unfinished(self, branch: Str) -> List<Text> {
  @inside(branch).filter(path => not @tasks[path].has(:finish))
}

pub fn below(path: Str, name: Str) -> Text { "{path}/{name}".trim_prefix("/") }

// A child is there just if it has reported, or something below it has.
pub fn Model.children(self, path: Str) -> Set<Text> {
  var names = Set<Text>()
  for each in @inside(path) {
    if each != path { names.add(each[path.size..].trim_prefix("/").cut('/').0) }
  }

  names
}

// The share of the branch that's done, from 0 to 1.
pub fn Model.progress(self, path: Str) -> F64 {
  if @unfinished(path).is_empty() {
    return if @tasks.is_empty() { 0.0 } else { 1.0 }
  }

  var parts = List<(F64, F64)>()
  for name in @children(path) {
    child = below(path, name)
    parts.push((F64(@log(child).weight() else 1), @progress(child)))
  }

  own = @log(path)
  if own.has_units() {
    counted = if own.total() is some(total) and own.done() > 0 {
      F64(own.done()) / F64(total)
    } else {
      0.0
    }

    parts.push((1.0, if own.has(:finish) { 1.0 } else { min(counted, 1.0) }))
  }

  if parts.is_empty() { return 0.0 }
  parts.sum(((weight, share)) => weight * share) / parts.sum(((weight, _)) => weight)
}

fn Model.news(self, branch: Str) -> List<News> {
  @inside(branch).flat_map(path => copy @tasks[path].news)
}

pub fn Model.silence(self, branch: Str) -> Duration? {
  @news(branch).map(news => @now - news.at).min()
}

pub fn Model.age(self, branch: Str) -> Duration? {
  @news(branch).filter(news => news.has_begun).map(news => @now - news.at).max()
}

// A task that hasn't begun could still be run by any process that planned it.
pub fn Model.is_held(self, path: Str) -> Bool {
  log = @tasks[path]
  if log.is_only_planned() { return log.planners().any(planner => @alive.has(planner)) }

  log.holder is some(holder) and @alive.has(holder)
}

fn Model.is_under_way(self, branch: Str) -> Bool {
  @unfinished(branch).any(path => @tasks[path].has(:report))
}

fn parent_of(path: Str) -> Str {
  if path.has('/') { path.cut_last('/').0 } else { "" }
}

pub fn Model.has_sibling_under_way(self, path: Str) -> Bool {
  parent = parent_of(path)
  siblings = @children(parent).keys().map(name => below(parent, name)).filter(each => each != path)
  siblings.any(sibling => @is_under_way(sibling))
}

// True if it has begun, isn't complete and has no abandoned task.
fn Model.is_partway(self, branch: Str) -> Bool {
  unfinished = @unfinished(branch)
  @age(branch) is not none and unfinished.size > 0 and unfinished.all(path => @is_held(path))
}

fn Model.is_between_steps(self, branch: Str) -> Bool {
  branch.has('/') and @is_partway(branch) and not @is_under_way(branch)
}

fn Model.is_expected_to_be_quiet(self, path: Str) -> Bool {
  @tasks[path].is_under_way()
    and @left_by_usual_time(path) is not none
    and @inside(path) == [path]
    and not @tasks[path].has_units()
}

pub fn Model.is_overdue(self, path: Str) -> Bool {
  (@usual_time(path), @log(path).began_at) is (some(usual), some(start)) and @now > start + usual
}

pub fn Model.is_stalled(self, branch: Str) -> Bool {
  if @inside(branch).any(path => @is_expected_to_be_quiet(path)) { return false }
  if @is_between_steps(branch) {
    return @is_stalled(parent_of(branch)) and not @has_sibling_under_way(branch)
  }

  @is_partway(branch) and @silence(branch) is some(quiet) and quiet >= stall_after
}

pub fn Model.waits_its_turn(self, branch: Str) -> Bool {
  @is_between_steps(branch) and not @is_stalled(branch)
}

pub fn Model.send(edit self, path: Str, message: Message) {
  was_under_way = @log(path).is_under_way()
  has_died = was_under_way and not @is_held(path)
  edit log = @tasks.get_or_insert(path, TaskLog {})
  if has_died { log.lost_a_holder = true }
  if message.kind is :report and log.is_only_planned() { log.began_at = @now }
  log.add(message, @now)
  if message.kind is :finish and was_under_way and not log.lost_a_holder {
    @runs.get_or_insert(path, []).push(@now - (log.began_at else panic("it was under way")))
  }
}

pub fn Model.clear(edit self, branch: Str) {
  @runs.retain((path, _) => not is_inside(path, branch))
}

// Each path in the branch that has runs, with its usual time and the number of runs that count.
pub fn Model.learned(self, branch: Str) -> List<(Text, Duration, Int)> {
  @runs.keys().filter(path => is_inside(path, branch)).sorted().map(path => {
    (path, median(@runs[path].last_items(5)), min(@runs[path].size, 5))
  })
}

fn median(runs: [Duration]) -> Duration {
  var rest = runs.sorted()
  while rest.size > 2 { rest = copy rest[1..rest.size - 1] }
  rest.max() else panic("there's a run")
}

// Only for a task that has reported and hasn't finished.
pub fn Model.usual_time(self, path: Str) -> Duration? {
  if (try @tasks.get(path)).has(:finish) { return none }
  median((try @runs.get(path)).last_items(5))
}

pub fn Model.left_by_usual_time(self, path: Str) -> Duration? {
  usual = try @usual_time(path)
  began_at = @tasks[path].began_at else return usual
  if @now >= began_at + usual * 2 { none } else { max(began_at + usual - @now, 0s) }
}

// The process that a status names for the task.
pub fn Model.process(self, path: Str) -> ProcessId? {
  log = @log(path)
  if not log.is_only_planned() { return log.holder }
  log.planners().filter(planner => @alive.has(planner)).first() else log.planners().last()
}

// Returns false if it's refused.
pub fn Model.forget(edit self, branch: Str) -> Bool {
  if @unfinished(branch).any(path => @tasks[path].has(:report) and @is_held(path)) { return false }
  @tasks.retain((path, _) => not is_inside(path, branch))
  true
}
