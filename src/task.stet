// What's known about one task, merged from its reports.
//
// Every figure in a report is a running total, and merging keeps the largest. That's what makes a
// repeated or late report harmless.
import ./pace { Pace, Sample }
import ./processes { ProcessId }

pub type Units = Int where 0 <= it, "can't be negative"
pub type Weight = Int where 1 <= it, "has to be at least 1"

// How far a task has got. It only ever moves down this list.
pub type Stage =
  | implied  // It was only named as another task's parent.
  | planned
  | started
  | finished

pub data Report {
  stage: Stage,
  process: ProcessId? = none,  // none if it had already ended when its report was read
  weight: Weight? = none,
  total: Units? = none,
  done: Units = 0,
}

pub type Task {
  pub readonly stage: Stage = :implied,
  pub readonly process: ProcessId? = none,
  pub readonly weight: Weight? = none,
  pub readonly total: Units? = none,
  pub readonly done: Units = 0,
  pub readonly started_at: MonotonicTime? = none,
  pub readonly changed_at: MonotonicTime? = none,  // when a report last had any news
  pace: Pace? = none,
  standbys: List<ProcessId> = [],  // the processes that would get the task by raising its count
  process_done: Units = 0,         // the count of its present process, which for a retry starts low
}

pub fn Task.new() -> Task { Task {} }

// False for a task that only starts and finishes, or only groups others.
pub fn Task.has_units(self) -> Bool { @total is not none or @done > 0 }

// True if the task still needs its process.
pub fn Task.is_open(self) -> Bool { @stage is :planned | :started }

// A task passes from the script that planned it to the one that works on it, and from there to a
// retry, which is a younger process. An older one has to raise the count, so that a late report
// can't hide the death of the process that came after it.
//
// Even that isn't enough from a stranger, which has to raise it twice. A supervisor that adopts a
// killed script's last report can pass for its sender, but only once.
fn Task.choose_process(edit self, report: Report) {
  if Int(report.stage) < Int(@stage) { return }
  if report.stage != @stage { return @pass_to(report.process) }
  sender = report.process else return
  holder = @process else return @pass_to(sender)
  if sender.is_younger_than(holder) { return @pass_to(sender) }
  if sender == holder or report.done <= @done { return }
  if @standbys.has(sender) { @pass_to(sender) } else { @standbys.push(sender) }
}

fn Task.pass_to(edit self, process: ProcessId?) {
  @standbys = if @process is some(holder) { [holder] } else { [] }
  @process = process
  @process_done = 0
}

fn larger(known: Int?, reported: Int?) -> Int? {
  first = known else return reported
  max(first, reported else first)
}

pub fn Task.merge(edit self, report: Report, now: MonotonicTime) {
  // The count is the largest that any one report gave, so it's never a sum.
  claim @done == max(old @done, report.done)
  claim (@stage is :finished) == (old @stage is :finished or report.stage is :finished)

  before = copy self
  @choose_process(report)
  if report.process == @process { @process_done = max(@process_done, report.done) }
  if Int(report.stage) > Int(@stage) { @stage = report.stage }
  @weight = larger(@weight, report.weight)
  @total = larger(@total, report.total)
  @done = max(@done, report.done)

  has_news = not @has_same_figures(before)
    or @process_done > before.process_done
    or @process != before.process
  if has_news and before.stage is not :finished { @note_time(now) }
}

fn Task.note_time(edit self, now: MonotonicTime) {
  @changed_at = now
  if @stage is :planned { return }

  @started_at = @started_at else now
  sample = Sample { at: now, done: @done }
  if edit @pace is some(pace) { pace.add(sample) } else { @pace = Pace.new(sample) }
}

// How much longer its own units should take, if that can be measured.
pub fn Task.time_left(self, now: MonotonicTime) -> Duration? {
  (try @pace).time_left(try @total, now)
}

fn Task.has_same_figures(self, other: Task) -> Bool {
  @stage == other.stage
    and @weight == other.weight
    and @total == other.total
    and @done == other.done
}

// Two reports leave the same figures in either order, and however often they come.
pub fn order_and_repeats_are_harmless(
  task: Task,
  first: Report,
  second: Report,
  now: MonotonicTime,
) -> Bool {
  claim result

  var in_order = copy task, jumbled = copy task
  in_order.merge(first, now)
  in_order.merge(second, now)
  jumbled.merge(second, now)
  jumbled.merge(first, now)
  jumbled.merge(second, now)
  jumbled.merge(first, now)
  in_order.has_same_figures(jumbled)
}
