// What goes over the socket: a line of JSON for each request, and a line for its reply.
import json { Json }
import time
import ./holdup { Holdup }
import ./processes { Family, Pid }
import ./summary { Summary }
import ./task { Units, Weight, Workers }

// This has room for the longest path, even if all of it is escaped.
pub const max_request_bytes = 64 << 10

pub type Request =
  | plan(Update)
  | report(Update)
  | finish(Update)
  | status(Query)
  | forget(Branch)
  | history(HistoryQuery)

pub data Update {
  task: Text,
  parent: Text = "",
  process: Reporter = :sender,
  weight: Weight? = none,
  total: Units? = none,
  done: Units = 0,
  workers: Workers? = none,
}

// The process that an update speaks for. The sender is whichever one opened the connection.
pub type Reporter =
  | sender
  | senders_parent
  // The sender's parent, as the sender found it. By the time that the daemon reads a report, its
  // sender may have given up, or been adopted.
  | family(Family)
  | senders_script  // The sender's parent, from a command that couldn't find it.
  | pid(Pid)

// A `board` command sends these. If its script is a subshell of the task's holder, it speaks for
// the holder. For a step that's being planned, that's the holder of a task above.
pub fn Reporter.is_script(self) -> Bool { self is :family(_) | :senders_script }

// With no task, a query is about the whole board.
pub data Query { task: Text? = none, parent: Text = "" }

pub data Branch { task: Text, parent: Text = "" }

// With no task, it lists all of the history. Clearing needs one.
pub data HistoryQuery { task: Text? = none, parent: Text = "", clear: Bool = false }

pub type Reply =
  | ok
  // The update was taken, but it's late, or else its task is from an earlier run.
  | already_finished
  | status(Status)
  | history(Listing)
  | refused(Refusal)

pub data Status { holdup: Holdup?, tree: Summary }
pub data Listing { tasks: List<UsualTime> }
pub data UsualTime { task: Text, usual_seconds: time.Seconds, runs: Int }
pub data Refusal { reason: Text }

pub Request is Json { tag = :member("type") }
pub Reply is Json { tag = :member("type") }

pub fn Reply.encode(self) -> Text {
  json.encode_deep(self) catch _ { panic("the depth of a path is limited") }
}
