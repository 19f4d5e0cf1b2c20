// A board that a test can report to in one short line.
import ./board { Board }
import ./paths { TaskPath }
import ./summary { Summary, summarize }
import ./task { Report, Units, Weight }

pub type Bench { board: Board = Board.new() }

pub fn Bench.new() -> Bench { Bench {} }

pub fn Bench.send(edit self, path: Str, report: Report) {
  @board.record(TaskPath.parse("", path), report)
}

pub fn Bench.plan(edit self, path: Str, weight: Weight? = none) {
  @send(path, Report { stage: :planned, weight })
}

pub fn Bench.report(edit self, path: Str, done: Units = 0, total: Units? = none) {
  @send(path, Report { stage: :started, total, done })
}

pub fn Bench.finish(edit self, path: Str) { @send(path, Report { stage: :finished }) }

pub fn Bench.overall(self) -> Summary { summarize("", @board.root) }

pub fn Bench.at(self, path: Str) -> Summary {
  node = @board.root.find(TaskPath.parse("", path).names) else panic("there's no task {path}")
  summarize(path, node)
}
