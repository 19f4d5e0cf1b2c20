// Task paths, such as release/build/linux. A task's place in the tree is part of its name, so two
// reports can't disagree about its parent, and there can be no cycle.
import sha256

pub const max_depth = 32
pub const max_name_bytes = 255

pub table BadPath | message: Str {
  empty_name      | "a task's name can't be empty"
  long_name       | "a task's name can't be over 255 bytes"
  unprintable     | "a task's name can't hold control characters"
  too_deep        | "tasks can't be nested more than 32 deep"
}

pub type TaskPath { pub readonly names: List<Text> } where not names.is_empty()
  claim @names.size <= max_depth

// Returns the path of `task` below `parent`, which is empty at the top of the board. Either may
// have several names. Slashes before `parent` are ignored, so that a script can pass on
// "$BOARD_PARENT/build" whether or not it has a parent itself.
pub fn TaskPath.parse(parent: Str, task: Str) -> TaskPath {
  var names = List<Text>()
  for name in parent.split('/') {
    if not (name.is_empty() and names.is_empty()) { names.push(name) }
  }

  for name in task.split('/') { names.push(name) }
  if names.size > max_depth { fail BadPath.too_deep }
  for name in names { check_name(name) }
  TaskPath { names }
}

pub fn TaskPath.text(self) -> Text { @names.join("/") }

// A digest of a whole path. A task can keep its key, and be looked up by it, at a cost that doesn't
// grow with its path, which may be 8 KB long.
pub data PathKey { digest: [u8; 32] }

pub fn PathKey.of(path: Str) -> PathKey { PathKey { digest: sha256.sha256(path) } }
pub fn TaskPath.key(self) -> PathKey { PathKey.of(@text()) }

fn check_name(name: Str) {
  if name.is_empty() { fail BadPath.empty_name }
  if name.size > max_name_bytes { fail BadPath.long_name }
  if name.chars.any(char => char.is_unsafe_to_print()) { fail BadPath.unprintable }
}

test "a task's path continues its parent's" {
  expect TaskPath.parse("", "release").names == ["release"]
  expect TaskPath.parse("release/build", "linux/arm").names == ["release", "build", "linux", "arm"]
  expect TaskPath.parse("/build", "größe 1").names == ["build", "größe 1"]
}

test "bad names are refused" {
  expect TaskPath.parse(each("", "a"), each("", "/b", "b/", "b//c")) fails BadPath.empty_name
  expect TaskPath.parse("a/", "b") fails BadPath.empty_name
  expect TaskPath.parse("", each("a\nb", "\u{1b}[2J")) fails BadPath.unprintable
  expect TaskPath.parse("", "x".repeat(255)).names.size == 1
  expect TaskPath.parse("", "x".repeat(256)) fails BadPath.long_name
  expect TaskPath.parse("a/".repeat(30) + "a", "b").names.size == 32
  expect TaskPath.parse("a/".repeat(31) + "a", "b") fails BadPath.too_deep
}
