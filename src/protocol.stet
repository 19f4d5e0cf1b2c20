// What goes over the socket: a line of JSON for each request, and a line for its reply.
import json { Json }
import time
import ./holdup { Holdup }
import ./processes { Family, Pid }
import ./summary { Summary }
import ./task { Units, Weight, Workers }

// This has room for the longest path, even if all of it is escaped.
pub const max_request_bytes = 64 << 10

pub type Request =
  | plan(Update)
  | report(Update)
  | finish(Update)
  | status(Query)
  | forget(Branch)
  | history(HistoryQuery)

pub data Update {
  task: Text,
  parent: Text = "",
  process: Reporter = :sender,
  weight: Weight? = none,
  total: Units? = none,
  done: Units = 0,
  workers: Workers? = none,
}

// The process that an update names. The sender is whichever one opened the connection.
//
// A `board` command names the script that ran it, by `family` or `senders_script`. Those two speak
// for the task's holder if that script is one of its subshells, and the others never do.
pub type Reporter =
  | sender
  | senders_parent
  // The command's script, as the command found it. By the time that the daemon reads a report, the
  // command may have given up, or been adopted.
  | family(Family)
  | senders_script  // The command couldn't find its script, which is taken to be its parent.
  | pid(Pid)

// With no task, a query is about the whole board.
pub data Query { task: Text? = none, parent: Text = "" }

pub data Branch { task: Text, parent: Text = "" }

// With no task, it lists all of the history. Clearing needs one.
pub data HistoryQuery { task: Text? = none, parent: Text = "", clear: Bool = false }

pub type Reply =
  | ok
  // The update was taken, but it's late, or else its task is from an earlier run.
  | already_finished
  | status(Status)
  | history(Listing)
  | refused(Refusal)

pub data Status { holdup: Holdup?, tree: Summary }
pub data Listing { tasks: List<UsualTime> }
pub data UsualTime { task: Text, usual_seconds: time.Seconds, runs: Int }
pub data Refusal { reason: Text }

pub Request is Json { tag = :member("type") }
pub Reply is Json { tag = :member("type") }

pub fn Reply.encode(self) -> Text {
  json.encode_deep(self) catch _ { panic("the depth of a path is limited") }
}
