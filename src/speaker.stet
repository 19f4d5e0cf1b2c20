// Decides which process a report speaks for.
//
// That's the process that it names, unless it comes from a `board` command in a subshell of the
// task's holder. It then speaks for the holder, so that the subshell's end doesn't abandon the
// task.
import ./board { Node, task_at }
import ./peers { Sender }
import ./processes { CannotInspect, ProcessId, Sighting }
import ./protocol { Refusal, Reporter }
import ./task { ReportedStage, Task }

pub data Speaker {
  process: ProcessId?,  // none if it has already died
  doubts_holder: Bool,  // The task is under way, and its holder can't be shown to be alive.
}

spec fn is_known_dead(sighting: Sighting) -> Bool {
  sighting is :gone or (sighting is :seen(process) and processes.is_alive(process) returned false)
}

// Returns the process that an update names, or none if that has died.
pub fn named_process(reporter: Reporter, sender: Sender) -> ProcessId? {
  // A connection speaks for the very process that opened it, or that ran that one, or for nobody.
  claim if succeeds and result is some(process) {
    match reporter {
      :sender => sender.own == :seen(process)
      :senders_parent | :senders_script => sender.parent == :seen(process)
      :family(family) => process == family.script
        or (sender.parent == :seen(process) and sender.own != :seen(family.command))
      :pid(pid) => process.pid == pid
    }
  }

  // It only speaks for nobody if the kernel has said that its process is dead.
  claim if succeeds and result is none {
    match reporter {
      :sender => is_known_dead(sender.own)
      :senders_parent | :senders_script => is_known_dead(sender.parent)
      :family(family) => if sender.own is :seen(own) and own != family.command {
        is_known_dead(sender.parent)
      } else {
        is_known_dead(:seen(family.script))
      }
      :pid(pid) => Machine.process(pid) returned :failed(:missing)
    }
  }

  sighting: Sighting = match reporter {
    :sender => sender.own
    :senders_parent | :senders_script => sender.parent
    :family(family) => match sender.own {
      :seen(own) if own != family.command => sender.parent  // Its IDs are another namespace's.
      :seen(_) | :gone => :seen(family.script)
      :hidden => :hidden
    }
    :pid(pid) => return processes.identify(pid)
  }

  match sighting {
    :seen(process) => if processes.is_alive(process) { process } else { none }
    :gone => none
    :hidden => fail Refusal { reason: "your process is outside the daemon's PID namespace" }
  }
}

spec fn relevant_holder(root: Node, names: [Text], stage: ReportedStage) -> ProcessId? {
  task_at(root, names)?.process else if stage is :planned { root.holder_above(names) } else { none }
}

// Finds who speaks in a report on the task at `names`. `named` is from `named_process`.
pub fn Speaker.find(
  reporter: Reporter,
  named: ProcessId?,
  stage: ReportedStage,
  root: Node,
  names: [Text],
) -> Speaker {
  // Only a `board` command can speak for another process, and only for the holder of its own task,
  // or of the nearest one under way above a step that it plans.
  claim if succeeds {
    if reporter is :family(_) | :senders_script
        and named is some(script)
        and relevant_holder(root, names, stage) is some(holder) {
      processes.resolve_subshell(script, holder) returned result.process
    } else {
      result.process == named
    }
  }

  // A holder is only taken to have lived until now if it's the speaker, or the kernel says so.
  claim if succeeds
      and stage is not :planned
      and not result.doubts_holder
      and task_at(root, names) is some(task)
      and task.stage is :started {
    task.process is some(holder)
      and (result.process == holder or processes.is_alive(holder) returned true)
  }

  known = root.find(names)
  process = if may_speak_for_holder(reporter)
      and named is some(script)
      and holder_to_speak_for(known?.task.process, stage, root, names) is some(holder) {
    processes.resolve_subshell(script, holder)
  } else {
    named
  }

  Speaker {
    process,
    doubts_holder: stage is not :planned
      and known is some(node)
      and doubts_holder(node.task, process),
  }
}

// Any other client means just the process that it names.
fn may_speak_for_holder(reporter: Reporter) -> Bool { reporter is :family(_) | :senders_script }

// That's the task's own holder. A step that has none is planned for the holder of a task above it.
fn holder_to_speak_for(
  own: ProcessId?,
  stage: ReportedStage,
  root: Node,
  names: [Text],
) -> ProcessId? {
  if own is none and stage is :planned { root.holder_above(names) } else { own }
}

// True if the task is under way, and its holder can't be shown to be alive. If the holder is the
// speaker, the kernel has just said that it's alive, and isn't asked again.
fn doubts_holder(task: Task, speaker: ProcessId?) -> Bool {
  if task.stage is not :started { return false }
  holder = task.process else return true

  // It's better to lose one run than to refuse a report.
  speaker != holder and not (processes.is_alive(holder) catch CannotInspect(_) { false })
}
