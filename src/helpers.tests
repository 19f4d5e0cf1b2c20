// A board that a test can report to in one short line.
import ./board { Board }
import ./history { History }
import ./paths { TaskPath }
import ./processes { Pid, ProcessId }
import ./summary { Conditions, Context, Summary, summarize }
import ./task { Report, Units, Weight, Workers }

pub type Bench {
  board: Board = Board.new(),
  history: History = History.new(),
  sender: Pid = 1,
  alive: Set<ProcessId> = Set(),
  now: MonotonicTime = MonotonicTime.distant_past(),
}

pub fn Bench.new() -> Bench { Bench {} }

fn process(pid: Pid) -> ProcessId { ProcessId { pid, start_time: pid } }

// The next reports come from this process. One with a higher ID is younger.
pub fn Bench.switch_to(edit self, pid: Pid) { @sender = pid }

pub fn Bench.wait(edit self, time: Duration) { @now += time }

pub fn Bench.kill(edit self, pid: Pid) { _ = @alive.swap_remove(process(pid)) }

pub fn Bench.send(edit self, path: Str, report: Report) {
  @alive.add(process(@sender))
  parsed = TaskPath.parse("", path)
  @board.record(parsed, Report { ..report, process: process(@sender), key: parsed.key() }, @now)
}

pub fn Bench.learn(edit self, path: Str, took: Duration) {
  @history.learn(TaskPath.parse("", path), took)
}

fn Bench.conditions(self) -> Conditions {
  Conditions { now: @now, alive: @alive, stall_after: 30s, history: @history }
}

pub fn Bench.plan(edit self, path: Str, weight: Weight? = none, workers: Workers? = none) {
  @send(path, Report { stage: :planned, weight, workers })
}

pub fn Bench.report(edit self, path: Str, done: Units = 0, total: Units? = none) {
  @send(path, Report { stage: :started, total, done })
}

pub fn Bench.finish(edit self, path: Str) { @send(path, Report { stage: :finished }) }

pub fn Bench.overall(self) -> Summary { summarize("", @board.root, :root, @conditions()) }

pub fn Bench.at(self, path: Str) -> Summary {
  names = TaskPath.parse("", path).names
  node = @board.root.find(names) else panic("there's no task {path}")
  summarize(path, node, Context.root.below(@board.root, names, @conditions()), @conditions())
}
