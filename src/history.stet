// How long each task took on its last few runs. It outlasts the tasks on the board.
import lru { Lru }
import time
import ./paths { PathKey, TaskPath }

pub const max_paths = 100_000
pub const max_runs = 5

// The oldest comes first.
pub type Runs = List<time.Seconds> where 1 <= it.size <= max_runs

pub data Record { path: Text, runs: Runs }

// The median of its runs, or the longer of two middle ones.
pub fn Record.usual_time(self) -> Duration { @runs.sorted()[@runs.size / 2] }

// Only a new run counts as using an entry, so the one that's dropped finished longest ago.
pub type History { records: Lru<PathKey, Frozen<Record>> }

pub fn History.new(room: Size = max_paths) -> History {
  History { records: Lru.new(max_entries: room, max_weight: 0) }
}

fn History.find(self, key: PathKey) -> read Frozen<Record>? {
  @records.entries[try @records.peek_index(key)].value
}

pub fn History.usual_time(self, key: PathKey) -> Duration? { @find(key)?.usual_time() }

pub fn History.learn(edit self, path: TaskPath, took: Duration) {
  key = path.key()
  var runs: List<time.Seconds> = if @find(key) is some(record) {
    copy record.runs.last_items(max_runs - 1)
  } else {
    []
  }

  runs.push(took)
  _ = @records.put(key, Frozen.of(Record { path: path.text(), runs }), weight: 0)
}

// The records in a branch, or all of them, sorted by the bytes of their paths.
pub fn History.list(self, branch: TaskPath?) -> List<Frozen<Record>> {
  top = branch?.text()
  var found = List<Frozen<Record>>()
  for entry in @records.entries {
    if top is not some(path) or is_inside(entry.value.path, path) { found.push(entry.value) }
  }

  found.sort_by(record => record.path[..])
  found
}

pub fn History.clear(edit self, branch: TaskPath) {
  top = branch.text()
  keys = @records.entries.filter(entry => is_inside(entry.value.path, top)).map(entry => entry.key)
  for key in keys { @records.remove(key) }
}

fn is_inside(path: Str, branch: Str) -> Bool {
  path.strip_prefix(branch) is some(rest) and (rest.is_empty() or rest.starts_with("/"))
}
