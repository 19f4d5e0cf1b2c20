fn Board.count(edit self, path: Str, done: Size) {
  @record(TaskPath.parse("", path), Report { stage: :started, done }, Clock.monotonic())
}

fn Board.task(self, path: Str) -> Task? { @root.find(TaskPath.parse("", path).names)?.task }

test "a child can report before its parent" {
  var board = Board.new()
  board.count("release/build/linux", 3)
  expect board.task("release/build")?.stage == :implied
  board.count("release/build", 1)
  expect board.task("release/build")?.stage == :started
  expect board.task("release/build/linux")?.done == 3
}

test "one name under two parents is two tasks" {
  var board = Board.new()
  board.count("linux/compile", 3)
  board.count("mac/compile", 5)
  expect board.task("linux/compile")?.done == 3 and board.task("mac/compile")?.done == 5
  expect board.task("compile") is none
}

test "a full board refuses new tasks, and still takes reports on the others" {
  var board = Board.new(room: 3)
  board.count("a/b", 1)
  expect board.count("c/d", 1) fails BoardIsFull {}
  expect board.task("c") is none
  board.count("a/c", 1)
  board.count("a/b", 2)
  expect board.task("a/b")?.done == 2
}
