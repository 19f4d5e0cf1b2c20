// The tree of tasks.
part proofs/board

import ./paths { TaskPath, max_depth }
import ./processes { ProcessId }
import ./task { Report, Task }

// This only keeps a runaway script from using up the memory.
pub const max_tasks = 100_000

pub data BoardIsFull {}
pub data StillRunning {}

pub type Node {
  pub readonly task: Task = Task.new(),
  pub readonly children: Map<Text, Node> = Map(),
}
  // An implied task is never left empty, since nothing would then complete it.
  claim every _, child in @children { child.task.stage is not :implied or child.children.size > 0 }

// The root has no name and takes no reports. It's the implied parent of the top-level tasks.
pub type Board { pub readonly root: Node = Node {}, room: Int, capacity: ProofOnly<Size> }
  // The board is never overfull, and no room is lost however often tasks come and go.
  claim @room >= 0 and @room + tasks_below(@root) == @capacity
  // This is what bounds each recursion over the tree.
  claim every names: List<Text> { task_at(@root, names) is none or names.size <= max_depth }

pub fn Board.new(room: Size = max_tasks) -> Board { Board { room, capacity: proof_only(room) } }

spec fn tasks_below(node: Node) -> Int {
  claim result >= 0

  tasks_in_first(node, node.children.size)
}

spec fn tasks_in_first(node: Node, branches: Int) -> Int {
  claim result >= 0

  if not (0 < branches <= node.children.size) { return 0 }
  last = node.children.entry_list()[branches - 1].value
  tasks_in_first(node, branches - 1) + 1 + tasks_below(last)
}

pub spec fn node_at(node: Node, names: [Text]) -> Node? {
  decreases names.size

  if names.size == 0 { return node }
  child = node.children.get(names[0]) else return none
  node_at(child, names[1..])
}

pub spec fn task_at(node: Node, names: [Text]) -> Task? { node_at(node, names)?.task }

spec fn tasks_missing(node: Node, names: [Text]) -> Int {
  decreases names.size

  if names.size == 0 { return 0 }
  child = node.children.get(names[0]) else return names.size
  tasks_missing(child, names[1..])
}

// True if the task at `other` is what a report to `names` should leave there. The report is merged
// into the task that it names, missing ancestors appear blank, and nothing else changes.
pub spec fn is_recorded_at(
  other: [Text],
  was: Node,
  node: Node,
  names: [Text],
  report: Report,
  now: MonotonicTime,
) -> Bool {
  opaque

  if other == names {
    task_at(node, other) == (task_at(was, other) else Task.new()).merged(report, now)
  } else if other.is_prefix_of(names) {
    task_at(node, other) == (task_at(was, other) else Task.new())
  } else {
    task_at(node, other) == task_at(was, other)
  }
}

// Adds the task and any missing ancestors, so a child may report before its parent does.
pub fn Board.record(edit self, path: TaskPath, report: Report, now: MonotonicTime) {
  claim if fails { identical(self, old self) }
  claim fails == (tasks_missing(old @root, path.names) > old @room)
  claim if succeeds {
    every other: List<Text> {
      is_recorded_at(other, old @root, @root, path.names, report, now)
    }
  }

  new_tasks = @root.count_missing(path.names)
  if new_tasks > @room { fail BoardIsFull {} }
  @room -= new_tasks
  @root.record(path.names, report, now)
}

fn Node.count_missing(self, names: [Text]) -> Size {
  claim never panics except ["deep recursion"]
  claim result == tasks_missing(self, names)

  [name, ..] = names else return 0
  child = @children.get(name) else return names.size
  child.count_missing(names[1..])
}

fn Node.record(edit self, names: [Text], report: Report, now: MonotonicTime) {
  decreases names.size
  claim never panics except ["deep recursion"]
  claim tasks_below(self) == tasks_below(old self) + tasks_missing(old self, names)
  claim every other: List<Text> { is_recorded_at(other, old self, self, names, report, now) } by {
    // These steps only make the proof quicker.
    if other.size > 0 and names.size > 0 and other[0] == names[0] {
      prove (other == names) == (other[1..] == names[1..])
      prove other.is_prefix_of(names) == other[1..].is_prefix_of(names[1..])
      prove @children.get(names[0]) is some(child)
        and is_recorded_at(
          other[1..],
          (old @children).get(names[0]) else Node {},
          child,
          names[1..],
          report,
          now,
        )
    } else if other.size > 0 {
      prove identical(@children.get(other[0]), (old @children).get(other[0]))
    }
  }

  [name, ..] = names else return @task.merge(report, now)

  // allow(deep-input): a path has at most 32 names.
  @children.get_or_insert(name, Node {}).record(names[1..], report, now)
}

spec fn is_live_work(task: Task, alive: Set<ProcessId>) -> Bool {
  task.stage is :started and task.process is some(process) and alive.has(process)
}

spec fn holds_live_work(node: Node, alive: Set<ProcessId>) -> Bool {
  is_live_work(node.task, alive) or any _, child in node.children { holds_live_work(child, alive) }
}

// True if the task at `other` is what forgetting `names` should leave there. All of the branch
// goes, and all else stays as it was, but for implied ancestors, which have no work of their own.
pub spec fn is_forgotten_at(other: [Text], was: Node, node: Node, names: [Text]) -> Bool {
  if names.is_prefix_of(other) { return task_at(node, other) is none }
  may_go =
    other.is_prefix_of(names) and task_at(was, other) is some(task) and task.stage is :implied
  task_at(node, other) == task_at(was, other) or (may_go and task_at(node, other) is none)
}

// Removes a branch, so that its names can be used afresh. It's refused while a living process is
// working in it, which would otherwise let a parent pass for complete.
pub fn Board.forget(edit self, path: TaskPath, alive: Set<ProcessId>) {
  claim if fails { identical(self, old self) }
  claim fails == (node_at(old @root, path.names) is some(branch) and holds_live_work(branch, alive))
  claim if succeeds {
    every other: List<Text> { is_forgotten_at(other, old @root, @root, path.names) }
  }

  // Whatever is forgotten, a living process loses none of the work that it has started.
  claim every other: List<Text> {
    if task_at(old @root, other) is some(task) and is_live_work(task, alive) {
      task_at(@root, other) == task
    }
  }

  prove every other: List<Text> {
    if path.names.is_prefix_of(other) and task_at(@root, other) is some(task) {
      node_at(@root, path.names) is some(branch)
        and (not is_live_work(task, alive) or holds_live_work(branch, alive))
    }
  } by {
    is_inside_branch(@root, path.names, other, alive)
  }

  node = @root.find(path.names) else return
  if node.has_live_work(alive) { fail StillRunning {} }
  @room += @root.remove(path.names)
}

fn Node.has_live_work(self, alive: Set<ProcessId>) -> Bool {
  claim never panics except ["deep recursion"]
  claim result == holds_live_work(self, alive)

  (@task.stage is :started and @task.process is some(process) and alive.has(process))
    or @children.any((_, child) => child.has_live_work(alive))
}

// Also removes the implied parents that are left with nothing in them. Returns how many tasks went.
fn Node.remove(edit self, names: [Text]) -> Int {
  decreases names.size
  proved require names.size > 0 and node_at(self, names) is not none
  proved require tasks_below(self) < Int.max_value()
  claim never panics except ["deep recursion"]
  claim result == tasks_below(old self) - tasks_below(self) and result > 0
  claim every other: List<Text> { is_forgotten_at(other, old self, self, names) } by {
    if other.size > 0 and other[0] != names[0] {
      prove identical(@children.get(other[0]), (old @children).get(other[0]))
    }
  }

  [name, ..] = names else panic("a path isn't empty")
  edit child = @children.get(name) else panic("the task was found")
  var removed = 0
  if names.size > 1 {
    // allow(deep-input): a path has at most 32 names.
    removed = child.remove(names[1..])
    prove every other: List<Text> {
      if other.size > 0 {
        is_forgotten_at(other[1..], (old @children)[name], child, names[1..])
      }
    }

    if child.task.stage is not :implied or not child.children.is_empty() { return removed }
  }

  removed += child.count_tasks()
  prove removed == 1 + tasks_below((old @children)[name])
  spec before = @children
  prove before.entry_list().sum(entry => 1 + tasks_below(entry.value)) + removed
    == tasks_below(old self) + 1 + tasks_below(before[name])
  @children.retain((other, _) => other != name)
  prove @children.entry_list().sum(entry => 1 + tasks_below(entry.value))
      + 1
      + tasks_below(before[name])
    == before.entry_list().sum(entry => 1 + tasks_below(entry.value))
  removed
}

fn Node.count_tasks(self) -> Int {
  proved require tasks_below(self) < Int.max_value()
  claim never panics except ["deep recursion"]
  claim result == 1 + tasks_below(self)

  var count = 1
  for _, child in @children {
    invariant count + _rest.entry_list().sum(entry => 1 + tasks_below(entry.value))
      == 1 + tasks_below(self)

    count += child.count_tasks()
  }

  count
}

pub fn Node.find(self, names: [Text]) -> read Node? {
  claim never panics except ["deep recursion"]
  claim identical(result, node_at(self, names))

  [name, ..] = names else return self
  (try @children.get(name)).find(names[1..])
}

spec fn is_under_way_at(node: Node, names: [Text]) -> Bool {
  task_at(node, names) is some(task) and task.stage is :started
}

// The holder of the nearest task above `names` that's under way. It may have died.
pub fn Node.holder_above(self, names: [Text]) -> ProcessId? {
  claim never panics except ["deep recursion"]
  claim result is none or any depth in 0..names.size { is_under_way_at(self, names[..depth]) }
  claim every depth in 0..names.size {
    if is_under_way_at(self, names[..depth])
        and every deeper in depth + 1..names.size { not is_under_way_at(self, names[..deeper]) } {
      result == task_at(self, names[..depth])?.process
    }
  }

  for depth in reverse 0..names.size {
    invariant every deeper in depth..names.size { not is_under_way_at(self, names[..deeper]) }

    if @find(names[..depth]) is some(node) and node.task.stage is :started {
      return node.task.process
    }
  }

  none
}

pub spec fn depends_on(node: Node, process: ProcessId) -> Bool {
  node.task.relies_on(process) or any _, child in node.children { depends_on(child, process) }
}

// Adds the processes that this branch's unfinished tasks depend on.
pub fn Node.collect_processes(self, edit found: Set<ProcessId>) {
  claim never panics except ["deep recursion"]
  claim every process: ProcessId {
    found.has(process) == ((old found).has(process) or depends_on(self, process))
  }

  found.extend(@task.planners)
  if @task.is_open() and @task.process is some(process) { found.add(process) }
  spec own = found
  for _, child in @children {
    invariant every process: ProcessId {
      found.has(process)
        == (own.has(process) or any name, visited in @children {
          not _rest.has(name) and depends_on(visited, process)
        })
    }

    child.collect_processes(edit found)
  }
}
