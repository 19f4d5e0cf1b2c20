import ./task { Stage }

fn Board.count(edit self, path: Str, done: Size) {
  @record(TaskPath.parse("", path), Report { stage: :started, done }, Clock.monotonic())
}

fn Board.task(self, path: Str) -> Task? { @root.find(TaskPath.parse("", path).names)?.task }

test "a child can report before its parent" {
  var board = Board.new()
  board.count("release/build/linux", 3)
  expect board.task("release/build")?.stage == :implied
  board.count("release/build", 1)
  expect board.task("release/build")?.stage == :started
  expect board.task("release/build/linux")?.done == 3
}

test "one name under two parents is two tasks" {
  var board = Board.new()
  board.count("linux/compile", 3)
  board.count("mac/compile", 5)
  expect board.task("linux/compile")?.done == 3 and board.task("mac/compile")?.done == 5
  expect board.task("compile") is none
}

test "a full board refuses new tasks, and still takes reports on the others" {
  var board = Board.new(room: 3)
  board.count("a/b", 1)
  expect board.count("c/d", 1) fails BoardIsFull {}
  expect board.task("c") is none
  board.count("a/c", 1)
  board.count("a/b", 2)
  expect board.task("a/b")?.done == 2
}

test "forgetting a branch frees its names, its room and its empty implied parents" {
  var board = Board.new(room: 5)
  for path in ["a", "a/b/c/d", "e"] { board.count(path, 1) }
  board.forget(TaskPath.parse("", "a/b/c"), Set())
  expect board.task("a/b") is none and board.task("a")?.done == 1 and board.room == 3
  board.forget(TaskPath.parse("", "a/b/c"), Set())
  board.forget(TaskPath.parse("", "a"), Set())
  expect board.root.children.keys() == ["e"] and board.room == 4
}

test "a branch can't be forgotten while a living process works in it" {
  var board = Board.new()
  process = ProcessId { pid: 1, start_time: 1 }
  for (path, stage) in [("a/planned", Stage.planned), ("a/started", Stage.started)] {
    board.record(TaskPath.parse("", path), Report { stage, process }, Clock.monotonic())
  }

  expect board.forget(TaskPath.parse("", "a"), Set.of([process])) fails StillRunning {}
  board.forget(TaskPath.parse("", "a/planned"), Set.of([process]))
  expect board.task("a/planned") is none and board.task("a/started") is not none
}
