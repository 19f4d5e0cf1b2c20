fn path(text: Str) -> TaskPath { TaskPath.parse("", text) }

fn History.paths(self, branch: Str? = none) -> List<Text> {
  @list(if branch is some(top) { path(top) } else { none }).map(record => record.path)
}

fn history_of(paths: [Str], room: Size = max_paths) -> History {
  var history = History.new(room)
  for each in paths { history.learn(path(each), 1s) }
  history
}

test "the usual time is the median of the last five runs, or the longer of two middle ones" {
  var history = History.new(), seen = List<(Duration?, Int)>()
  for took in [1.8s, 0.2s, 0.6s, 1.2s, 2.4s, 0.2s] {
    history.learn(path("a"), took)
    seen.push((history.usual_time(path("a").key()), history.list(none)[0].runs.size))
  }

  expect seen == [(1.8s, 1), (1.8s, 2), (0.6s, 3), (1.2s, 4), (1.2s, 5), (0.6s, 5)]
}

test "a run belongs to its full path" {
  history = history_of(["linux/compile"])
  expect history.usual_time(TaskPath.parse("/linux", "compile").key()) == 1s
  expect history.usual_time(path(each("compile", "linux", "mac/compile", "linuxcompile")).key())
    is none
}

test "paths are listed by their bytes, and a branch doesn't take in a longer name" {
  var history = history_of(["é", "jobs", "job/ship", "job-2", "job", "Z", "x/job"])
  expect history.paths() == ["Z", "job", "job-2", "job/ship", "jobs", "x/job", "é"]
  expect history.paths("job") == ["job", "job/ship"]
  history.clear(path("job"))
  expect history.paths() == ["Z", "job-2", "jobs", "x/job", "é"]
}

test "a full history drops the path that finished longest ago, however often it's read" {
  var history = history_of(["a", "b", "c", "a"], room: 3)
  expect history.usual_time(path("b").key()) == 1s
  history.learn(path("d"), 1s)
  expect history.paths() == ["a", "c", "d"]
}

type Name = a | b | c | d
type Event = run(Name, Name?, u32) | clear(Name)

test "a history is rebuilt exactly from its changes, or from its paths" (events: List<Event>) {
  var history = History.new(room: 4), replayed = History.new(room: 4)
  for event in events {
    match event {
      :run(top, none, took) => history.learn(path(top.name), 1us * took)
      :run(top, some(name), took) => history.learn(path("{top.name}/{name.name}"), 1us * took)
      :clear(top) => history.clear(path(top.name))
    }

    for change in history.take_changes() {
      replayed.apply(json.decode<Change>(json.encode(change)))
    }
  }

  in_order = history.remove_oldest(4)
  expect history.size() == 0 and replayed.remove_oldest(9) == in_order
  for change in in_order { history.apply(change) }
  expect history.remove_oldest(4) == in_order
}
