// Finds the one task that's most to blame for a branch not being complete.
import json { Json }
import time
import ./processes { Pid }
import ./summary { Summary }
import ./task { Stage }

pub type Reason =
  | abandoned
  | stalled
  | unmeasured  // It's running, and neither its counts nor its history tell for how long.
  | slowest
  | not_started

pub data Holdup { task: Text, reason: Reason, pid: Pid?, since_change: time.Seconds }

pub Holdup is Json { since_change as "seconds_since_change" }

// Returns none if the branch is complete or empty. `path` is the branch's own.
pub fn find_holdup(summary: Summary, path: Str) -> Holdup? {
  match summary.state {
    :complete => none
    // A task that never started only lost its planners, so it's blamed last.
    :abandoned | :blocked =>
      find_death(summary, path, :started) else find_death(summary, path, :planned)
    :planned | :running | :waiting | :stalled =>
      find_stall(summary, path) else find_slowest(summary, path)
  }
}

// Finds a task that was abandoned at this stage. It takes the deepest, since a script often exits
// because one of its children died.
fn find_death(summary: Summary, path: Str, stage: Stage) -> Holdup? {
  claim never panics except ["deep recursion"]

  if not summary.state.cannot_finish() { return none }
  for child in summary.children {
    if find_death(child, below(path, child), stage) is some(death) { return death }
  }

  if summary.state is not :abandoned or summary.stage != stage { return none }
  blame(summary, path, :abandoned)
}

// Takes the longest stall. A parent is only blamed if it isn't just waiting for a stalled child.
fn find_stall(summary: Summary, path: Str) -> Holdup? {
  claim never panics except ["deep recursion"]

  var longest: Holdup? = none
  for child in summary.children {
    stall = find_stall(child, below(path, child)) else continue
    if longest is some(other) and other.since_change >= stall.since_change { continue }
    longest = stall
  }

  if longest is not none { return longest }
  if summary.state is not :stalled { return none }
  if summary.stage is :planned | :started { return blame(summary, path, :stalled) }

  // It has no work of its own left, so it's stuck before its next step.
  next = try find_slowest(summary, path)
  since_change = summary.since_change else panic("a stall has a length")
  Holdup { ..next, reason: :stalled, since_change }
}

fn find_slowest(summary: Summary, path: Str) -> Holdup? {
  claim never panics except ["deep recursion"]

  if summary.slowest_child is some(name) {
    child = try summary.children.first_where(each => each.name == name)
    return find_slowest(child, below(path, child))
  }

  if summary.stage is :planned and summary.state is :planned {
    return blame(summary, path, :not_started)
  }

  if summary.stage is :planned | :started and summary.state is not :waiting {
    is_timed = summary.own_left is not none or summary.heeds_usual_time
    return blame(summary, path, if is_timed { :slowest } else { :unmeasured })
  }

  // Nothing in it is under way. A waiting branch that was planned itself comes after its steps.
  if summary.children.first_where(child => child.state is :planned) is some(next) {
    return find_slowest(next, below(path, next))
  }

  if summary.stage is :planned { blame(summary, path, :not_started) } else { none }
}

fn below(path: Str, child: Summary) -> Text {
  if path.is_empty() { child.name } else { "{path}/{child.name}" }
}

fn blame(summary: Summary, path: Str, reason: Reason) -> Holdup {
  since_change = summary.since_change else panic("only a task that has reported is blamed")
  Holdup { task: path, reason, pid: summary.pid, since_change }
}
