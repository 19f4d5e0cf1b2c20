// Answers requests from the board.
import json
import ./board { Board, BoardIsFull, Node, StillRunning, max_tasks, node_at, task_at }
import ./history { Change, History }
import ./holdup { find_holdup }
import ./paths { BadPath, TaskPath }
import ./peers { Sender }
import ./processes { CannotInspect, ProcessId, Sighting }
import ./protocol {
  Branch, HistoryQuery, Listing, Query, Refusal, Reply, Reporter, Request, Status, Update,
  UsualTime,
}
import ./summary { Conditions, Context, Summary, is_between_steps, shows, summarize }
import ./task { Report, ReportedStage, Task }

pub type Service { board: Board, history: History, stall_after: Duration }

// Only one request is answered at a time, so each sees the board whole.
pub shared port Requests = Service { answer, take_changes, copy_history, history_size }

pub fn Service.new(stall_after: Duration, take history: History = History.new()) -> Service {
  Service { board: Board.new(), history, stall_after }
}

pub fn Service.take_changes(edit self) -> List<Change> { @history.take_changes() }
pub fn Service.history_size(self) -> Int { @history.size() }
pub fn Service.copy_history(self) -> History { @history }

// Returns the reply to one line from a client. A request that's refused changes nothing.
pub fn Service.answer(edit self, line: [u8], sender: Sender) -> Reply {
  // A panic here would end the daemon, and lose every script's board.
  claim never panics except ["deep recursion"]
  claim if result is :refused(_) | :status(_) | :history(_) { identical(self, old self) }

  @carry_out(json.decode_strict<Request>(line), sender) catch failure {
    reason = match failure {
      json.Error(e) => "bad request: {e}"
      BadPath(problem) => copy problem.message
      BoardIsFull(_) => "the board is full, at {max_tasks} tasks"
      StillRunning(_) => "a living process is still working on that"
      CannotInspect(e) => e.message()
      Refusal(refusal) => copy refusal.reason
    }

    :refused(Refusal { reason })
  }
}

fn Service.carry_out(edit self, request: Request, sender: Sender) -> Reply {
  match request {
    :plan(update) => @record(:planned, update, sender)
    :report(update) => @record(:started, update, sender)
    :finish(update) => @record(:finished, update, sender)
    :status(query) => :status(@status(query))
    :forget(branch) => @forget(branch)
    :history(query) if query.clear => @clear_history(query)
    :history(query) => :history(@list_history(query))
  }
}

spec fn relevant_holder(root: Node, names: [Text], stage: ReportedStage) -> ProcessId? {
  task_at(root, names)?.process else if stage is :planned { root.holder_above(names) } else { none }
}

fn Service.record(edit self, stage: ReportedStage, update: Update, sender: Sender) -> Reply {
  // An update that's accepted goes on the board once, with its own path, figures and process.
  claim if succeeds { Board.record.calls.size == 1 }
  claim if succeeds {
    any Board.record(_, path, report, now) returned _ {
      every other: List<Text> {
        board.is_recorded_at(other, old @board.root, @board.root, path.names, report, now)
      }
    }
  }

  claim before Board.record(_, path, report, _) {
    TaskPath.parse(update.parent, update.task) returned path
      and (report.stage, report.weight, report.total, report.done, report.workers)
        == (stage, update.weight, update.total, update.done, update.workers)
      and report.key == path.key()
  }

  // It teaches at most one run, at its own path, and only as it finishes a task that was under way.
  claim History.learn.calls.size <= 1
  claim before History.learn(_, path, took) {
    any Board.record(_, recorded, report, now) returned _ {
      recorded == path
        and task_at(old @board.root, path.names) is some(task)
        and task.run_ended_by(report, now) == took
    }
  }

  claim if succeeds {
    any Board.record(_, path, report, now) returned _ {
      task_at(old @board.root, path.names)?.run_ended_by(report, now) is none
        or History.learn called
    }
  }

  // A holder is only taken to have lived until now if it's the speaker, or the kernel says so.
  claim before Board.record(board, path, report, _) {
    if stage is not :planned
        and not report.doubts_holder
        and task_at(board.root, path.names) is some(task)
        and task.stage is :started {
      task.process is some(holder)
        and (report.process == holder or processes.is_alive(holder) returned true)
    }
  }

  // Only a `board` command can speak for another process, and only for the holder of its own task,
  // or of the nearest one under way above a step that it plans.
  claim before Board.record(board, path, report, _) {
    any identify(reporter, asker) returned named {
      (reporter, asker) == (update.process, sender)
        and if reporter is :family(_) | :senders_script
            and named is some(script)
            and relevant_holder(board.root, path.names, stage) is some(holder) {
              processes.find_speaker(script, holder) returned report.process
            } else {
              report.process == named
            }
    }
  }

  var process = identify(update.process, sender)
  path = TaskPath.parse(update.parent, update.task)
  known = @board.root.find(path.names)
  if update.process.is_script() and process is some(script) {
    var holder = known?.task.process
    if holder is none and stage is :planned { holder = @board.root.holder_above(path.names) }
    if holder is some(found) { process = processes.find_speaker(script, found) }
  }

  report = Report {
    stage,
    process,
    weight: update.weight,
    total: update.total,
    done: update.done,
    workers: update.workers,
    key: path.key(),
    doubts_holder: stage is not :planned
      and known is some(node)
      and doubts_holder(node.task, process),
  }

  now = Clock.monotonic()
  run = known?.task.run_ended_by(report, now)
  @board.record(path, report, now)
  if run is some(took) { @history.learn(path, took) }
  is_finished = @board.root.find(path.names)?.task.stage is some(:finished)
  if is_finished and stage is not :finished { :already_finished } else { :ok }
}

// True if the task is under way, and its holder can't be shown to be alive. `speaker` just was.
fn doubts_holder(task: Task, speaker: ProcessId?) -> Bool {
  if task.stage is not :started { return false }
  holder = task.process else return true

  // It's better to lose one run than to refuse a report.
  speaker != holder and not (processes.is_alive(holder) catch CannotInspect(_) { false })
}

fn Service.list_history(self, query: HistoryQuery) -> Listing {
  branch = if query.task is some(task) { TaskPath.parse(query.parent, task) } else { none }
  tasks = @history.list(branch).map(record => UsualTime {
    task: record.path,
    usual_seconds: record.usual_time(),
    runs: record.runs.size,
  })

  Listing { tasks }
}

fn Service.clear_history(edit self, query: HistoryQuery) -> Reply {
  claim identical(@board, old @board)

  task = query.task else fail Refusal { reason: "clearing history needs a task" }
  @history.clear(TaskPath.parse(query.parent, task))
  :ok
}

fn Service.forget(edit self, branch: Branch) -> Reply {
  claim identical(@history, old @history)

  // The processes that are checked are those of the branch that's to go.
  claim before Board.forget(board, path, alive) {
    TaskPath.parse(branch.parent, branch.task) returned path
      and last living_processes(node) returned found
      and identical(found, alive)
      and node_at(board.root, path.names) is some(named)
      and identical(named, node)
  }

  claim if succeeds {
    any TaskPath.parse(_, _) returned path {
      (node_at(old @board.root, path.names) is none and identical(self, old self))
        or (Board.forget returned _ and every other: List<Text> {
          board.is_forgotten_at(other, old @board.root, @board.root, path.names)
        })
    }
  }

  path = TaskPath.parse(branch.parent, branch.task)
  node = @board.root.find(path.names) else return :ok
  @board.forget(path, living_processes(node))
  :ok
}

spec fn is_asked_for(names: [Text], query: Query) -> Bool {
  if query.task is some(task) {
    any TaskPath.parse(parent, name) returned path {
      parent == query.parent and name == task and path.names == names
    }
  } else {
    names.is_empty()
  }
}

fn Service.status(self, query: Query) -> Status {
  claim if succeeds {
    any Service.summarize_branch(_, names) returned tree {
      is_asked_for(names, query) and identical(result.tree, tree)
    }
  }

  names: List<Text> = if query.task is some(task) {
    TaskPath.parse(query.parent, task).names
  } else {
    []
  }

  tree = @summarize_branch(names)
  Status { holdup: find_holdup(tree, tree.name), tree }
}

fn Service.summarize_branch(self, names: [Text]) -> Summary {
  // It shows the branch as it stands now, in the context that it has on the whole board. It checks
  // that branch's processes, or all of its job's if it's between steps.
  claim if succeeds {
    any summarize(_, node, _, used) returned _ {
      identical(node_at(@board.root, names), some(node))
        and shows(result, node, Context.root.below(@board.root, names, used), used)
        and used.stall_after == @stall_after
        and identical(used.history, @history)
        and Clock.monotonic returned used.now
        and last living_processes(checked) returned alive
        and identical(alive, used.alive)
        and (identical(node_at(@board.root, names.first_items(1)), some(checked))
          or (identical(checked, node) and not is_between_steps(node, alive)))
    }
  }

  path = names.join("/")
  node = @board.root.find(names) else fail Refusal { reason: "there's no task {path}" }
  likely: Context = match names.size {
    0 => :root
    1 => :watched
    else => :in_line
  }

  own = @conditions(node)
  tree = summarize(path, node, likely, own)
  if tree.state is not :waiting {
    if likely is :in_line {
      proof summary.shows_when_watched(tree, node, own)
    }

    return tree
  }

  // Only a branch that's between steps depends on the rest of its job, which may be far larger.
  job = @board.root.find(names[..1]) else panic("a task's ancestors exist")
  conditions = @conditions(job)
  summarize(path, node, Context.root.below(@board.root, names, conditions), conditions)
}

fn Service.conditions(self, node: Node) -> Conditions {
  Conditions {
    now: Clock.monotonic(),
    alive: living_processes(node),
    stall_after: @stall_after,
    history: @history,
  }
}

spec fn is_known_dead(sighting: Sighting) -> Bool {
  sighting is :gone or (sighting is :seen(process) and processes.is_alive(process) returned false)
}

fn identify(reporter: Reporter, sender: Sender) -> ProcessId? {
  // A connection speaks for the very process that opened it, or that ran that one, or for nobody.
  claim if succeeds and result is some(process) {
    match reporter {
      :sender => sender.own == :seen(process)
      :senders_parent | :senders_script => sender.parent == :seen(process)
      :family(family) => process == family.script
        or (sender.parent == :seen(process) and sender.own != :seen(family.command))
      :pid(pid) => process.pid == pid
    }
  }

  // It only speaks for nobody if the kernel has said that its process is dead.
  claim if succeeds and result is none {
    match reporter {
      :sender => is_known_dead(sender.own)
      :senders_parent | :senders_script => is_known_dead(sender.parent)
      :family(family) => if sender.own is :seen(own) and own != family.command {
        is_known_dead(sender.parent)
      } else {
        is_known_dead(:seen(family.script))
      }
      :pid(pid) => Machine.process(pid) returned :failed(:missing)
    }
  }

  sighting: Sighting = match reporter {
    :sender => sender.own
    :senders_parent | :senders_script => sender.parent
    :family(family) => match sender.own {
      :seen(own) if own != family.command => sender.parent  // Its IDs are another namespace's.
      :seen(_) | :gone => :seen(family.script)
      :hidden => :hidden
    }
    :pid(pid) => return processes.identify(pid)
  }

  match sighting {
    :seen(process) => if processes.is_alive(process) { process } else { none }
    :gone => none
    :hidden => fail Refusal { reason: "your process is outside the daemon's PID namespace" }
  }
}

// Processes are checked for each question, and not on a timer, so an answer is never out of date.
fn living_processes(node: Node) -> Set<ProcessId> {
  claim if succeeds {
    every process: ProcessId {
      result.has(process) == (processes.is_alive(process) returned true)
    }
  }

  // No unfinished task's process is missed, and so taken for dead without being asked about.
  claim every names: List<Text>, process: ProcessId {
    if succeeds and task_at(node, names) is some(task) and task.relies_on(process) {
      processes.is_alive(process) returned _
    }
  } by {
    board.depends_on_each_open_task(node, names, process)
  }

  var needed = Set<ProcessId>(), alive = Set<ProcessId>()
  node.collect_processes(edit needed)
  for process in needed {
    invariant every asked: ProcessId {
      if needed.has(asked) and not _rest.has(asked) { processes.is_alive(asked) returned _ }
    }

    if processes.is_alive(process) { alive.add(process) }
  }

  alive
}
