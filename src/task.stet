// What's known about one task, merged from its reports.
//
// Every figure in a report is a running total, and merging keeps the largest. That's what makes a
// repeated or late report harmless.
import ./attempt { Attempt }
import ./pace { Pace, Sample }
import ./paths { PathKey }
import ./processes { ProcessId }

pub type Units = Int where 0 <= it, "can't be negative"
pub type Weight = Int where 1 <= it, "has to be at least 1"
pub type Workers = Int where 1 <= it, "has to be at least 1"

// How far a task has got. It only ever moves down this list.
pub type Stage =
  | implied  // It was only named as another task's parent.
  | planned
  | started
  | finished

pub type ReportedStage = Stage where it is not :implied

pub data Report {
  stage: ReportedStage,
  process: ProcessId? = none,  // none if it had already ended when its report was read
  weight: Weight? = none,
  total: Units? = none,
  done: Units = 0,
  workers: Workers? = none,
  key: PathKey? = none,
  doubts_holder: Bool = false,  // The kernel was asked, and didn't say that the holder is alive.
}

pub type Task {
  pub readonly key: PathKey? = none,  // what its history is kept under, once it has reported
  pub readonly stage: Stage = :implied,
  pub readonly planners: List<ProcessId> = [],  // Until it begins, any of these could yet run it.
  pub readonly process: ProcessId? = none,      // its holder, once it has begun
  pub readonly weight: Weight? = none,
  pub readonly total: Units? = none,
  pub readonly done: Units = 0,
  pub readonly workers: Workers? = none,  // how many of its children run at once
  pub readonly started_at: MonotonicTime? = none,
  pub readonly changed_at: MonotonicTime? = none,  // when a report last had any news
  pub readonly was_cut_short: Bool = false,  // A holder died before the task left its hands.
  standbys: List<ProcessId> = [],  // the processes that would get the task by raising its count
  attempt: Attempt = Attempt.new(),
}
  // A task that has reported has the time of its last news, and one that has begun has its start.
  claim (@changed_at is none) == (@stage is :implied)
  claim if @stage is :implied { @key is none }
  claim (@started_at is none) == (@stage is :implied | :planned)
  claim if @stage is :implied | :planned { @attempt.pace is none and not @attempt.is_catching_up }
  claim if @stage is :started {
    (@attempt.pace is none) == (@attempt.is_catching_up and @attempt.done == 0)
  }
  claim if @attempt.is_catching_up { @attempt.done < @done } else { @attempt.done <= @done }
  claim @planners.is_empty() or @stage is :planned
  claim @process is none or @stage is :started | :finished
  claim if @stage is :started and @attempt.pace is some(pace) {
    pace.latest.done == if @attempt.is_catching_up { @attempt.done } else { @done }
  }

pub fn Task.new() -> Task {
  claim result.stage is :implied and result.process is none
  claim result.done == 0 and result.total is none and result.weight is none
  claim result.workers is none

  Task {}
}

// False for a task that only starts and finishes, or only groups others.
pub fn Task.has_units(self) -> Bool { @total is not none or @done > 0 }

// True if the task still needs a process.
pub fn Task.is_open(self) -> Bool { @stage is :planned | :started }

// An unfinished task is abandoned once every process that it relies on has died.
pub spec fn Task.relies_on(self, process: ProcessId) -> Bool {
  (@stage is :planned and @planners.has(process)) or (@stage is :started and @process == process)
}

// True if `merged` is the largest figure that was given, or none if none was.
spec fn is_largest(merged: Int?, known: Int?, reported: Int?) -> Bool {
  figure = merged else return known is none and reported is none
  (merged == known or merged == reported)
    and (known else figure) <= figure
    and (reported else figure) <= figure
}

// True if the report is from another living process that's at the same stage as the holder.
spec fn is_from_rival(report: Report, task: Task) -> Bool {
  report.stage is not :planned
    and report.stage == task.stage
    and report.process is not none
    and report.process != task.process
}

spec fn takes_over(report: Report, task: Task) -> Bool {
  if report.stage is :planned { return false }
  if not is_from_rival(report, task) { return Int(report.stage) > Int(task.stage) }
  (some(sender), some(holder)) = (report.process, task.process) else return true
  sender.start_time > holder.start_time
    or (sender.start_time == holder.start_time and sender.pid > holder.pid)
    or (report.done > task.done and task.standbys.has(sender))
}

spec fn is_new_attempt(report: Report, task: Task) -> Bool {
  takes_over(report, task) and (report.done <= task.done or task.attempt.is_catching_up)
}

spec fn is_news(report: Report, task: Task) -> Bool {
  takes_over(report, task)
    or Int(report.stage) > Int(task.stage)
    or (report.stage is :planned
      and task.stage is :planned
      and report.process is some(planner)
      and not task.planners.has(planner))
    or report.done > task.done
    or (report.total else -1) > (task.total else -1)
    or (report.weight else 0) > (task.weight else 0)
    or (report.workers else 0) > (task.workers else 0)
    or (report.process == task.process and report.done > task.attempt.done)
}

pub fn Task.merge(edit self, report: Report, now: MonotonicTime) {
  // The count is the largest that any one report gave, so it's never a sum.
  claim @done == max(old @done, report.done)
  claim (@stage is :finished) == (old @stage is :finished or report.stage is :finished)
  claim Int(@stage) == max(Int(old @stage), Int(report.stage))
  claim is_largest(@total, old @total, report.total)
  claim is_largest(@weight, old @weight, report.weight)
  claim is_largest(@workers, old @workers, report.workers)

  // The task changes hands just when NOTES.md says, and then goes to the report's own process.
  claim @process == if takes_over(report, old self) { report.process } else { old @process }

  // Nothing makes up for a death partway, and nothing else spoils a run.
  claim @was_cut_short
    == (old @was_cut_short
      or (old @stage is :started
        and takes_over(report, old self)
        and (old @process is none or report.doubts_holder)))
  claim @key == (report.key else old @key)

  // Until a task begins, it has every process that planned it, so no plan can displace another.
  claim every other: ProcessId {
    @planners.has(other)
      == (@stage is :planned and ((old @planners).has(other) or other == report.process))
  }

  // The standbys are the last holders, and the rivals that have raised the count since they left.
  claim every other: ProcessId {
    @standbys.has(other)
      == if takes_over(report, old self) {
        other == old @process or (old @planners).has(other)
      } else {
        (old @standbys).has(other)
          or (other == report.process
            and is_from_rival(report, old self)
            and report.done > old @done)
      }
  }

  // Neither a plan nor a dead process's report can take a task from a process that's working on it.
  claim if old @stage is :started and @stage is :started and @process != old @process {
    report.stage is :started and @process is not none
  }

  // A new holder's count starts afresh, so a retry that's catching up has news.
  claim @attempt.done == max(
    if takes_over(report, old self) { 0 } else { old @attempt.done },
    if report.process == @process { report.done } else { 0 },
  )

  // Stalls are timed from the last news.
  claim @changed_at
    == if is_news(report, old self) and old @stage is not :finished { now } else { old @changed_at }
  claim @started_at
    == if report.stage is :planned { old @started_at } else { (old @started_at) else now }

  claim @attempt.is_catching_up
    == (@attempt.done < @done
      and if takes_over(report, old self) {
        old @stage is :started
      } else {
        old @attempt.is_catching_up
      })

  // The pace is measured from when an attempt starts or its scan ends, and hears of every count.
  claim if @stage is :started and @attempt.pace is some(pace) {
    sample = Sample { at: now, done: if @attempt.is_catching_up { @attempt.done } else { @done } }
    is_late_total = old @done == 0 and @total != old @total
    if old @attempt.pace is some(was) and not (is_new_attempt(report, old self) or is_late_total) {
      pace.follows(was, sample)
    } else {
      pace == Pace.new(sample)
    }
  }

  // These rules go by the task as it was, so they're asked before anything changes.
  changes_hands = @passes_to(report)
  has_news = @finds_news_in(report, changes_hands)
  restarts_pace = @restarts_pace(report, changes_hands)

  if changes_hands {
    @release(report)
    @process = report.process
    @attempt.change_hands(was_under_way: @stage is :started)
  } else if @rival_in(report) is some(rival) and report.done > @done {
    @standbys.push_unique(rival)
  }

  if Int(report.stage) > Int(@stage) { @stage = report.stage }
  if @stage is :planned and report.process is some(planner) { @planners.push_unique(planner) }
  @key = report.key else @key
  @weight = larger(@weight, report.weight)
  @total = larger(@total, report.total)
  @done = max(@done, report.done)
  @workers = larger(@workers, report.workers)
  if report.process == @process { @attempt.count(report.done, task_done: @done) }

  if has_news { @changed_at = now }
  if @stage is not :planned {
    @started_at = @started_at else now
    @attempt.measure(@done, now, restarts_pace)
  }
}

// A task passes from the scripts that planned it to the one that works on it, and from there to a
// retry, which is a younger process. An older one has to raise the count, so that a late report
// can't hide the death of the process that came after it.
//
// Even that isn't enough from a stranger, which only becomes a standby the first time. A supervisor
// that adopts a killed script's last report can pass for its sender, but only once.
fn Task.passes_to(self, report: Report) -> Bool {
  if report.stage is not :planned and Int(report.stage) > Int(@stage) { return true }
  rival = @rival_in(report) else return false
  holder = @process else return true
  rival.is_younger_than(holder) or (report.done > @done and @standbys.has(rival))
}

// The report's process, if that's doing the same work as the holder and isn't the holder itself.
fn Task.rival_in(self, report: Report) -> ProcessId? {
  if report.stage is :planned or report.stage != @stage { return none }
  if report.process == @process { none } else { report.process }
}

// Those who had the task become its standbys. If its holder had died, the run is spoiled.
fn Task.release(edit self, report: Report) {
  if @stage is :started and @has_lost_holder(report) { @was_cut_short = true }
  @standbys = if @process is some(holder) { [holder] } else { replace(edit @planners, []) }
}

// News is what puts off a stall. A finished task has no more.
fn Task.finds_news_in(self, report: Report, changes_hands: Bool) -> Bool {
  if @stage is :finished { return false }
  changes_hands
    or Int(report.stage) > Int(@stage)
    or @raises_a_figure(report)
    or (report.process == @process and report.done > @attempt.done)
    or (@stage is :planned and report.process is some(planner) and not @planners.has(planner))
}

fn Task.raises_a_figure(self, report: Report) -> Bool {
  report.done > @done
    or is_raised(@total, report.total)
    or is_raised(@weight, report.weight)
    or is_raised(@workers, report.workers)
}

// A pace starts again when the time that's in it says nothing about the work to come.
fn Task.restarts_pace(self, report: Report, changes_hands: Bool) -> Bool {
  // The old pace only says something about a process that carries the same count further.
  is_retry = changes_hands and (report.done <= @done or @attempt.is_catching_up)

  // A task that finds more to do before it has counted anything was only scanning until now.
  ends_scan = @done == 0 and is_raised(@total, report.total)
  is_retry or ends_scan
}

fn is_raised(known: Int?, reported: Int?) -> Bool {
  reported is some(figure) and (known is not some(was) or figure > was)
}

fn larger(known: Int?, reported: Int?) -> Int? {
  if is_raised(known, reported) { reported } else { known }
}

fn Task.has_lost_holder(self, report: Report) -> Bool { @process is none or report.doubts_holder }

// How long the task's run took, if this report ends it and it's one to learn from.
pub fn Task.run_ended_by(self, report: Report, now: MonotonicTime) -> Duration? {
  claim (result is not none)
    == (@stage is :started
      and report.stage is :finished
      and @process is not none
      and not (@was_cut_short or report.doubts_holder))
  claim if result is some(took) { @started_at is some(start) and took == now - start }

  if @stage is not :started or report.stage is not :finished { return none }
  if @was_cut_short or @has_lost_holder(report) { return none }
  now - (try @started_at)
}

// A claim can't call `merge`, which edits its task.
pub fn Task.merged(self, report: Report, now: MonotonicTime) -> Task {
  var task = copy self
  task.merge(report, now)
  task
}

// How much longer its own units should take, if that can be measured.
pub fn Task.time_left(self, now: MonotonicTime) -> Duration? {
  claim result
    == if (@attempt.pace, @total) is (some(pace), some(total)) {
      pace.time_left(total, now)
    } else {
      none
    }

  (try @attempt.pace).time_left(try @total, now)
}

fn Task.has_same_figures(self, other: Task) -> Bool {
  @stage == other.stage
    and @weight == other.weight
    and @total == other.total
    and @done == other.done
    and @workers == other.workers
}

// Two reports leave the same figures in either order, and however often they come.
pub fn order_and_repeats_are_harmless(
  task: Task,
  first: Report,
  second: Report,
  now: MonotonicTime,
) -> Bool {
  claim result

  var in_order = copy task, jumbled = copy task
  in_order.merge(first, now)
  in_order.merge(second, now)
  jumbled.merge(second, now)
  jumbled.merge(first, now)
  jumbled.merge(second, now)
  jumbled.merge(first, now)
  in_order.has_same_figures(jumbled)
}

// Once a task has finished, or lost a holder, no report that follows can end a run that counts.
pub fn a_run_is_learned_once_at_most(
  task: Task,
  first: Report,
  later: Report,
  now: MonotonicTime,
) -> Bool {
  claim result

  is_spent =
    task.stage is :finished or task.was_cut_short or task.run_ended_by(first, now) is not none
  after = task.merged(first, now)
  not is_spent
    or ((after.stage is :finished or after.was_cut_short)
      and after.run_ended_by(later, now) is none)
}

// A stuck script that keeps sending its last report can't hide its stall, or take a task over.
pub fn a_repeat_changes_nothing(
  task: Task,
  report: Report,
  now: MonotonicTime,
  later: MonotonicTime,
) -> Bool {
  claim result

  var once = copy task
  once.merge(report, now)
  var twice = copy once
  twice.merge(report, later)
  twice == once
}

// However long a task was under way with no total and no count, its pace has none of that time.
pub proof fn a_scan_is_never_part_of_the_pace(task: Task, report: Report, now: MonotonicTime) {
  require task.stage is :started and task.total is none and task.done == 0
  require report.total is not none
  claim task.merged(report, now).attempt.pace == Pace.new(Sample { at: now, done: report.done })
}

// However late a repeat comes, the holder's pace carries on. `task` has already had these figures.
pub proof fn a_repeat_never_restarts_a_pace(task: Task, report: Report, now: MonotonicTime) {
  require task.stage is :started and report.stage is not :finished
  require report.done <= task.done and (report.total else -1) <= (task.total else -1)

  spec after = task.merged(report, now)
  claim if task.attempt.pace is some(was) and after.process == task.process {
    after.attempt.pace is some(pace) and pace.follows(was, pace.latest)
  }
}
