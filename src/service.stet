// Answers requests from the board.
import json
import ./board { Board, BoardIsFull, Node, StillRunning, max_tasks, node_at, task_at }
import ./history { Change, History }
import ./holdup { find_holdup }
import ./paths { BadPath, TaskPath }
import ./peers { Sender }
import ./processes { CannotInspect, ProcessId }
import ./protocol {
  Branch, HistoryQuery, Listing, Query, Refusal, Reply, Request, Status, Update, UsualTime,
}
import ./speaker { Speaker, named_process }
import ./summary { Conditions, Context, Summary, is_between_steps, shows, summarize }
import ./task { Report, ReportedStage }

pub type Service { board: Board, history: History, stall_after: Duration }

// Only one request is answered at a time, so each sees the board whole.
pub shared port Requests = Service { answer, take_changes, copy_history, history_size }

pub fn Service.new(stall_after: Duration, take history: History = History.new()) -> Service {
  Service { board: Board.new(), history, stall_after }
}

pub fn Service.take_changes(edit self) -> List<Change> { @history.take_changes() }
pub fn Service.history_size(self) -> Int { @history.size() }
pub fn Service.copy_history(self) -> History { @history }

// Returns the reply to one line from a client. A request that's refused changes nothing.
pub fn Service.answer(edit self, line: [u8], sender: Sender) -> Reply {
  // A panic here would end the daemon, and lose every script's board.
  claim never panics except ["deep recursion"]
  claim if result is :refused(_) | :status(_) | :history(_) { identical(self, old self) }

  @carry_out(json.decode_strict<Request>(line), sender) catch failure {
    reason = match failure {
      json.Error(e) => "bad request: {e}"
      BadPath(problem) => copy problem.message
      BoardIsFull(_) => "the board is full, at {max_tasks} tasks"
      StillRunning(_) => "a living process is still working on that"
      CannotInspect(e) => e.message()
      Refusal(refusal) => copy refusal.reason
    }

    :refused(Refusal { reason })
  }
}

fn Service.carry_out(edit self, request: Request, sender: Sender) -> Reply {
  match request {
    :plan(update) => @record(:planned, update, sender)
    :report(update) => @record(:started, update, sender)
    :finish(update) => @record(:finished, update, sender)
    :status(query) => :status(@status(query))
    :forget(branch) => @forget(branch)
    :history(query) if query.clear => @clear_history(query)
    :history(query) => :history(@list_history(query))
  }
}

fn Service.record(edit self, stage: ReportedStage, update: Update, sender: Sender) -> Reply {
  // An update that's accepted goes on the board once, with its own path, figures and process.
  claim if succeeds { Board.record.calls.size == 1 }
  claim if succeeds {
    any Board.record(_, path, report, now) returned _ {
      every other: List<Text> {
        board.is_recorded_at(other, old @board.root, @board.root, path.names, report, now)
      }
    }
  }

  claim before Board.record(_, path, report, _) {
    TaskPath.parse(update.parent, update.task) returned path
      and (report.stage, report.weight, report.total, report.done, report.workers)
        == (stage, update.weight, update.total, update.done, update.workers)
      and report.key == path.key()
  }

  // It teaches at most one run, at its own path, and only as it finishes a task that was under way.
  claim History.learn.calls.size <= 1
  claim before History.learn(_, path, took) {
    any Board.record(_, recorded, report, now) returned _ {
      recorded == path
        and task_at(old @board.root, path.names) is some(task)
        and task.run_ended_by(report, now) == took
    }
  }

  claim if succeeds {
    any Board.record(_, path, report, now) returned _ {
      task_at(old @board.root, path.names)?.run_ended_by(report, now) is none
        or History.learn called
    }
  }

  // It speaks for whoever speaker.stet finds, from its own sender and the board as it stands.
  claim before Board.record(board, path, report, _) {
    any named_process(reporter, asker) returned named {
      (reporter, asker) == (update.process, sender)
        and any Speaker.find(from, process, reported, root, names) returned speaker {
          (from, process, reported) == (reporter, named, stage)
            and identical(root, board.root)
            and names == path.names
            and (report.process, report.doubts_holder) == (speaker.process, speaker.doubts_holder)
        }
    }
  }

  named = named_process(update.process, sender)
  path = TaskPath.parse(update.parent, update.task)
  speaker = Speaker.find(update.process, named, stage, @board.root, path.names)
  report = Report {
    stage,
    process: speaker.process,
    weight: update.weight,
    total: update.total,
    done: update.done,
    workers: update.workers,
    key: path.key(),
    doubts_holder: speaker.doubts_holder,
  }

  now = Clock.monotonic()
  known = @board.root.find(path.names)
  run = known?.task.run_ended_by(report, now)
  was_finished = known?.task.stage is some(:finished)
  @board.record(path, report, now)
  if run is some(took) { @history.learn(path, took) }
  if was_finished and stage is not :finished { :already_finished } else { :ok }
}

fn Service.list_history(self, query: HistoryQuery) -> Listing {
  branch = if query.task is some(task) { TaskPath.parse(query.parent, task) } else { none }
  tasks = @history.list(branch).map(record => UsualTime {
    task: record.path,
    usual_seconds: record.usual_time(),
    runs: record.runs.size,
  })

  Listing { tasks }
}

fn Service.clear_history(edit self, query: HistoryQuery) -> Reply {
  claim identical(@board, old @board)

  task = query.task else fail Refusal { reason: "clearing history needs a task" }
  @history.clear(TaskPath.parse(query.parent, task))
  :ok
}

fn Service.forget(edit self, branch: Branch) -> Reply {
  claim identical(@history, old @history)

  // The processes that are checked are those of the branch that's to go.
  claim before Board.forget(board, path, alive) {
    TaskPath.parse(branch.parent, branch.task) returned path
      and last living_processes(node) returned found
      and identical(found, alive)
      and node_at(board.root, path.names) is some(named)
      and identical(named, node)
  }

  claim if succeeds {
    any TaskPath.parse(_, _) returned path {
      (node_at(old @board.root, path.names) is none and identical(self, old self))
        or (Board.forget returned _ and every other: List<Text> {
          board.is_forgotten_at(other, old @board.root, @board.root, path.names)
        })
    }
  }

  path = TaskPath.parse(branch.parent, branch.task)
  node = @board.root.find(path.names) else return :ok
  @board.forget(path, living_processes(node))
  :ok
}

spec fn is_asked_for(names: [Text], query: Query) -> Bool {
  if query.task is some(task) {
    any TaskPath.parse(parent, name) returned path {
      parent == query.parent and name == task and path.names == names
    }
  } else {
    names.is_empty()
  }
}

fn Service.status(self, query: Query) -> Status {
  claim if succeeds {
    any Service.summarize_branch(_, names) returned tree {
      is_asked_for(names, query) and identical(result.tree, tree)
    }
  }

  names: List<Text> = if query.task is some(task) {
    TaskPath.parse(query.parent, task).names
  } else {
    []
  }

  tree = @summarize_branch(names)
  Status { holdup: find_holdup(tree, tree.name), tree }
}

fn Service.summarize_branch(self, names: [Text]) -> Summary {
  // It shows the branch as it stands now, in the context that it has on the whole board. It checks
  // that branch's processes, or all of its job's if it's between steps.
  claim if succeeds {
    any summarize(_, node, _, used) returned _ {
      identical(node_at(@board.root, names), some(node))
        and shows(result, node, Context.root.below(@board.root, names, used), used)
        and used.stall_after == @stall_after
        and identical(used.history, @history)
        and Clock.monotonic returned used.now
        and last living_processes(checked) returned alive
        and identical(alive, used.alive)
        and (identical(node_at(@board.root, names.first_items(1)), some(checked))
          or (identical(checked, node) and not is_between_steps(node, alive)))
    }
  }

  path = names.join("/")
  node = @board.root.find(names) else fail Refusal { reason: "there's no task {path}" }
  likely: Context = match names.size {
    0 => :root
    1 => :watched
    else => :in_line
  }

  own = @conditions(node)
  tree = summarize(path, node, likely, own)
  if tree.state is not :waiting {
    if likely is :in_line {
      proof summary.shows_when_watched(tree, node, own)
    }

    return tree
  }

  // Only a branch that's between steps depends on the rest of its job, which may be far larger.
  job = @board.root.find(names[..1]) else panic("a task's ancestors exist")
  conditions = @conditions(job)
  summarize(path, node, Context.root.below(@board.root, names, conditions), conditions)
}

fn Service.conditions(self, node: Node) -> Conditions {
  Conditions {
    now: Clock.monotonic(),
    alive: living_processes(node),
    stall_after: @stall_after,
    history: @history,
  }
}

// Processes are checked for each question, and not on a timer, so an answer is never out of date.
fn living_processes(node: Node) -> Set<ProcessId> {
  claim if succeeds {
    every process: ProcessId {
      result.has(process) == (processes.is_alive(process) returned true)
    }
  }

  // No unfinished task's process is missed, and so taken for dead without being asked about.
  claim every names: List<Text>, process: ProcessId {
    if succeeds and task_at(node, names) is some(task) and task.relies_on(process) {
      processes.is_alive(process) returned _
    }
  } by {
    board.depends_on_each_open_task(node, names, process)
  }

  var needed = Set<ProcessId>(), alive = Set<ProcessId>()
  node.collect_processes(edit needed)
  for process in needed {
    invariant every asked: ProcessId {
      if needed.has(asked) and not _rest.has(asked) { processes.is_alive(asked) returned _ }
    }

    if processes.is_alive(process) { alive.add(process) }
  }

  alive
}
