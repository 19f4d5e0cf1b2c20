// Works out how each branch of the board stands.
part summary/states, summary/context, summary/progress, summary/timing, proofs/summary

import json { Json }
import time
import ./board { Node, node_at }
import ./estimate { Estimate, Outlook, Part, for_childless, for_parent, slowest }
import ./history { History }
import ./processes { Pid, ProcessId }
import ./task { Stage, Task, Units, Weight, Workers }
import ./usual { Usual }

// What a summary needs to know besides the reports.
pub data Conditions {
  now: MonotonicTime,
  alive: Set<ProcessId>,
  stall_after: Duration,
  history: read History,
}

// How a task stands, together with everything below it.
pub type Summary {
  pub readonly name: Text,
  pub readonly state: State,
  pub readonly stage: Stage,  // what the task has said of its own work
  pub readonly pid: Pid?,
  pub readonly weight: Weight,
  pub readonly millionths: Millionths,
  pub readonly done: Units,
  pub readonly total: Units?,
  pub readonly workers: Workers?,
  pub readonly since_start: time.Seconds?,   // since work began anywhere in the branch
  pub readonly since_change: time.Seconds?,  // since there was news from anywhere in it
  pub readonly own_left: time.Seconds?,      // what its own units have left, if it has a pace
  pub readonly estimate: Estimate?,
  pub readonly usual: time.Seconds?,  // its usual time, until it has finished
  pub readonly overdue: Bool?,  // It's none in place of false, which leaves it out of the JSON.
  // none if no child can hold it up, or its own units are slower
  pub readonly slowest_child: Text?,
  pub readonly children: List<Summary>,
  pub readonly heeds_usual_time: Bool = false,  // It has a usual time that isn't ignored.
  expects_quiet: Bool = false,                  // Something in it is expected to be quiet.
}
  // A parent is never complete while a child isn't, and only what's complete is at 100%.
  claim if @state is :complete {
    every child in @children { child.state is :complete }
  }
  claim (@millionths == whole) == (@state is :complete)
  // Work that has begun has its times, and so does a task that has reported.
  claim if @state is :running | :waiting | :stalled | :complete { @since_start is not none }
  claim if @state is :abandoned { @stage is :planned | :started }
  claim if @state is :planned { @since_start is none }
  claim if @since_start is not none or @stage is not :implied { @since_change is not none }
  // Only work that can finish has a finishing time, and it's never before a child's.
  claim if @state is :abandoned | :blocked | :complete { @estimate is none }
  claim if @state is :planned | :abandoned | :blocked | :complete { @own_left is none }
  claim if @estimate is some(own) {
    every child in @children {
      if child.estimate is some(below) { below.left <= own.left }
    }
  }

pub Summary is Json {
  since_start as "seconds_since_start"
  since_change as "seconds_since_change"
  own_left as "own_seconds_left"
  usual as "usual_seconds"
  skip heeds_usual_time
  skip expects_quiet
}

pub fn summarize(name: Str, node: Node, context: Context, conditions: Conditions) -> Summary {
  claim never panics except ["deep recursion"]

  // A parent is never complete while a child is unfinished, and a death is never hidden.
  claim (result.state is :complete) == is_all_finished(node)
  claim (result.state is :abandoned) == has_lost_process(node.task, conditions.alive)
  claim (result.state is :abandoned | :blocked) == has_lost_any_process(node, conditions.alive)

  // However long its steps usually take, a job that hangs is shown as stalled in the end.
  claim if context is not :in_line
      and not has_news_within(node, conditions.now, conditions.stall_after)
      and not has_quiet_step(node, conditions) {
    result.state is not :running | :waiting
  }

  // The proof needs these of each child, to tell its parent's state.
  claim every span: Duration {
    is_within(result.since_change, span) == has_news_within(node, conditions.now, span)
  }

  claim (result.since_start is not none) == has_any_begun(node)
  claim result.expects_quiet == has_quiet_step(node, conditions)

  // Each task is shown in its place, with its own figures and the right state.
  claim result.state == true_state(node, context, conditions)
  claim result.name == name and shows(result, node, context, conditions)

  // A parent that can finish gets whatever estimate its parts and its usual time give.
  spec usual_left = Usual.of(node.task, conditions.history, conditions.now)?.time_left()
  claim if result.state is :planned | :running | :waiting | :stalled and result.children.size > 0 {
    result.estimate == for_parent(
      parts_of(node.task, result.children, conditions.now),
      node.task.workers,
      usual_left,
      result.state is not :planned,
    )
  }

  // Any other task goes by its pace, or else by its usual time, and neither is rough.
  claim if result.state is :planned | :running | :stalled and result.children.is_empty() {
    result.estimate?.left == (node.task.time_left(conditions.now) else usual_left)
      and result.estimate?.is_rough != true
  }

  inside = context.inside(node, conditions)
  var children = List<Summary>()
  for child_name, child in node.children {
    children.push(summarize(child_name, child, inside, conditions))
  }

  task = node.task
  now = conditions.now
  prove children.any(child => child.since_start is not none)
    == any _, child in node.children { has_any_begun(child) }
  prove every span: Duration {
    children.any(child => is_within(child.since_change, span))
      == any _, child in node.children { has_news_within(child, now, span) }
  }

  prove if inside is :in_line and not has_lost_any_process(node, conditions.alive) {
    is_any_at_work(children) == any _, child in node.children { has_any_under_way(child) }
  }

  since_change = time_since_news(task, children, now)
  usual = Usual.of(task, conditions.history, now)
  expects_quiet = is_quiet_expected(task, children, usual)
  state = state_of(task, children, since_change, expects_quiet, context, conditions)
  timing = Timing.of(task, children, state, usual, now)

  Summary {
    name,
    state,
    stage: task.stage,
    pid: process_of(task, conditions.alive)?.pid,
    weight: task.weight else 1,
    millionths: if state is :complete { whole } else { min(progress(task, children), whole - 1) },
    done: task.done,
    total: task.total,
    workers: task.workers,
    since_start: time_since_start(task, children, now),
    since_change,
    own_left: timing.own_left,
    estimate: timing.estimate,
    usual: usual?.time,
    overdue: if usual?.is_overdue() is some(true) { true } else { none },
    slowest_child: timing.slowest_child,
    children,
    heeds_usual_time: timing.heeds_usual_time,
    expects_quiet,
  }
}

// The rest of this file is only for the claims, and is never run.

// True if each task in the branch is shown in its place, with its own figures and the right state.
pub spec fn shows(summary: Summary, node: Node, context: Context, conditions: Conditions) -> Bool {
  entries = node.children.entry_list()
  has_figures_of(summary, node.task)
    and summary.state == true_state(node, context, conditions)
    and summary.children.size == entries.size
    and every at, child in summary.children {
      child.name == entries[at].key
        and shows(child, entries[at].value, context.inside(node, conditions), conditions)
    }
}

spec fn has_figures_of(summary: Summary, task: Task) -> Bool {
  summary.stage == task.stage
    and (summary.pid == task.process?.pid
      or any planner in task.planners { summary.pid == planner.pid })
    and summary.done == task.done
    and summary.total == task.total
    and summary.workers == task.workers
    and summary.weight == (task.weight else 1)
    and (summary.state is :complete
      or summary.millionths == min(weighted_mean(task, summary.children), whole - 1))
}
