// Answers requests from the board.
import json
import ./board { Board, BoardIsFull, max_tasks }
import ./paths { BadPath, TaskPath }
import ./protocol { Query, Refusal, Reply, Request, Status, Update }
import ./summary { summarize }
import ./task { Report, Stage }

pub type Service { board: Board }

pub fn Service.new() -> Service { Service { board: Board.new() } }

// Returns the reply to one line from a client. A request that's refused changes nothing.
pub fn Service.answer(edit self, line: [u8]) -> Reply {
  @carry_out(json.decode_strict<Request>(line)) catch failure {
    reason = match failure {
      json.Error(e) => "bad request: {e}"
      BadPath(problem) => copy problem.message
      BoardIsFull(_) => "the board is full, at {max_tasks} tasks"
      Refusal(refusal) => copy refusal.reason
    }

    :refused(Refusal { reason })
  }
}

fn Service.carry_out(edit self, request: Request) -> Reply {
  match request {
    :plan(update) => @record(:planned, update)
    :report(update) => @record(:started, update)
    :finish(update) => @record(:finished, update)
    :status(query) => :status(@status(query))
  }
}

fn Service.record(edit self, stage: Stage, update: Update) -> Reply {
  report = Report { stage, weight: update.weight, total: update.total, done: update.done }
  @board.record(TaskPath.parse(update.parent, update.task), report)
  :ok
}

fn Service.status(self, query: Query) -> Status {
  names: List<Text> = if query.task is some(task) {
    TaskPath.parse(query.parent, task).names
  } else {
    []
  }

  path = names.join("/")
  node = @board.root.find(names) else fail Refusal { reason: "there's no task {path}" }
  Status { tree: summarize(path, node) }
}
