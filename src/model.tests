// A plain model of the board, written from NOTES.md. It has no tree, and shares no logic with the
// program.
import ./processes { ProcessId }
import ./task { Units, Weight }

// Some names are used twice, so that a task can be mistaken for another.
pub table Place | path: Str {
  a             | "a"
  a_b           | "a/b"
  a_c           | "a/c"
  a_b_d         | "a/b/d"
  a_b_a         | "a/b/a"
  b             | "b"
}

pub type Kind = plan | report | finish

// `process` is none if it was already dead.
pub data Message { kind: Kind, process: ProcessId?, weight: Weight?, total: Units?, done: Units }

// All that one task has been told since it was last forgotten.
pub data History {
  messages: List<Message> = [],
  holder: ProcessId? = none,
  last_holder: ProcessId? = none,
  raisers: List<ProcessId> = [],  // who has raised the count since it changed hands, with repeats
}

pub fn History.has(self, kind: Kind) -> Bool { @messages.any(message => message.kind == kind) }
pub fn History.done(self) -> Int { @messages.map(message => message.done).max() else 0 }
pub fn History.total(self) -> Int? { @messages.filter_map(message => message.total).max() }
pub fn History.weight(self) -> Int? { @messages.filter_map(message => message.weight).max() }
fn History.furthest(self) -> Int { @messages.map(message => Int(message.kind)).max() else -1 }

fn History.add(edit self, message: Message) {
  is_level = Int(message.kind) == @furthest()
  var takes_over = Int(message.kind) > @furthest()
  if is_level and message.process is some(sender) and sender != @holder {
    takes_over = sender.start_time > (@holder?.start_time else -1)
    if message.done > @done() {
      @raisers.push(sender)
      needed = if sender == @last_holder { 1 } else { 2 }
      takes_over = takes_over or @raisers.count(each => each == sender) >= needed
    }
  }

  @messages.push(message)
  if takes_over {
    @last_holder = @holder
    @holder = message.process
    @raisers.clear()
  }
}

pub data Model { tasks: Map<Text, History> = Map(), alive: List<ProcessId> = [] }

fn is_inside(path: Str, branch: Str) -> Bool {
  branch.is_empty() or "{path}/".starts_with("{branch}/")
}

pub fn Model.history(self, path: Str) -> History { @tasks.get(path) else History {} }

// The tasks at or below `branch` that have reported.
pub fn Model.inside(self, branch: Str) -> List<Text> {
  @tasks.keys().filter(path => is_inside(path, branch))
}

pub fn Model.unfinished(self, branch: Str) -> List<Text> {
  @inside(branch).filter(path => not @tasks[path].has(:finish))
}

pub fn Model.is_held(self, path: Str) -> Bool {
  @tasks[path].holder is some(holder) and @alive.has(holder)
}

pub fn Model.send(edit self, path: Str, message: Message) {
  @tasks.get_or_insert(path, History {}).add(message)
}

// Returns false if it's refused.
pub fn Model.forget(edit self, branch: Str) -> Bool {
  if @unfinished(branch).any(path => @tasks[path].has(:report) and @is_held(path)) { return false }
  @tasks.retain((path, _) => not is_inside(path, branch))
  true
}
