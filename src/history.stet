// How long each task took on its last few runs. It outlasts the tasks on the board.
import json { Json }
import lru { Lru }
import time
import ./paths { PathKey, TaskPath }

pub const max_paths = 100_000
pub const max_runs = 5

// The oldest comes first.
pub type Runs = List<time.Seconds> where 1 <= it.size <= max_runs

pub data Record { path: Text, runs: Runs }

// The median of its runs, or the longer of two middle ones.
pub fn Record.usual_time(self) -> Duration {
  claim @runs.has(result)
  claim @runs.count(run => run < result) <= @runs.size / 2 < @runs.count(run => run <= result)

  @runs.sorted()[@runs.size / 2]
}

// Applying a history's changes in order gives that history again.
pub type Change = keep(Frozen<Record>) | drop(PathKey)

pub Change is Json { is_saved = true }

// Only a new run counts as using an entry, so the one that's dropped finished longest ago.
pub type History { records: Lru<PathKey, Frozen<Record>>, unsaved: List<Change> = [] }
  claim lru.is_well_formed(@records) and lru.is_within_limits(@records)
  claim @records.max_weight == 0

pub fn History.new(room: Size = max_paths) -> History {
  History { records: Lru.new(max_entries: room, max_weight: 0) }
}

pub fn History.size(self) -> Int { @records.size() }

fn History.find(self, key: PathKey) -> read Frozen<Record>? {
  @records.entries[try @records.peek_index(key)].value
}

pub fn History.usual_time(self, key: PathKey) -> Duration? { @find(key)?.usual_time() }

pub fn History.learn(edit self, path: TaskPath, took: Duration) {
  // The path keeps its last five runs. Another path may be dropped, but is never changed.
  claim lru.value_of(@records, path.key()) is some(record)
    and record.runs == ((old self).find(path.key())?.runs else []).last_items(4) + [took]
  claim every other: PathKey {
    other == path.key() or lru.keeps_or_loses(@records, old @records, other)
  }

  var runs: List<time.Seconds> = if @find(path.key()) is some(record) {
    copy record.runs.last_items(max_runs - 1)
  } else {
    []
  }

  runs.push(took)
  @make(:keep(Frozen.of(Record { path: path.text(), runs })))
}

fn History.make(edit self, take change: Change) {
  @apply(change)
  @unsaved.push(change)
}

// This is for a change that's already saved.
pub fn History.apply(edit self, change: Change) {
  match change {
    :keep(record) => _ = @records.put(PathKey.of(record.path), record, weight: 0)
    :drop(key) => @records.remove(key)
  }
}

pub fn History.take_changes(edit self) -> List<Change> { replace(edit @unsaved, []) }

// Takes out the paths that finished longest ago, as the changes that would put them back.
pub fn History.remove_oldest(edit self, count: Size) -> List<Change> {
  var changes = List<Change>()
  while changes.size < count and @records.pop_oldest() is some((_, record)) {
    changes.push(:keep(record))
  }

  changes
}

// The records in a branch, or all of them, sorted by the bytes of their paths.
pub fn History.list(self, branch: TaskPath?) -> List<Frozen<Record>> {
  top = branch?.text()
  var found = List<Frozen<Record>>()
  for entry in @records.entries {
    if top is not some(path) or is_inside(entry.value.path, path) { found.push(entry.value) }
  }

  found.sort_by(record => record.path[..])
  found
}

pub fn History.clear(edit self, branch: TaskPath) {
  top = branch.text()
  keys = @records.entries.filter(entry => is_inside(entry.value.path, top)).map(entry => entry.key)
  for key in keys { @make(:drop(key)) }
}

fn is_inside(path: Str, branch: Str) -> Bool {
  path.strip_prefix(branch) is some(rest) and (rest.is_empty() or rest.starts_with("/"))
}
