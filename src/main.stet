// board: one progress board for nested, parallel scripts. It's both the daemon and its client.
import cli
import io
import settings
import system
import zone { Zone }
import ./client
import ./daemon
import ./display
import ./processes { Pid }
import ./protocol { Branch, HistoryQuery, Query, Reporter, Request, Update }
import ./task { Units, Weight, Workers }

// Combines progress reports from nested, parallel scripts.
data Options {
  parent: Text?,  // the task that TASK is part of, if not $BOARD_PARENT
  command: Command,
}

type Command =
  | serve(Serve)  // run the daemon
  | plan(task: Text, Figures)  // announce a task, or its weight or total, without working on it
  | report(task: Text, Figures)  // say that this script is working on a task, and how far it is
  | finish(task: Text, Figures)  // say that a task's own work is finished
  | status(task: Text?, Output)  // show the whole board, or one branch
  | forget(task: Text)  // remove a branch that nobody is working on, so that it can run again
  // list how long tasks usually take, or clear a branch's history
  | history(task: Text?, HistoryOptions)

data Serve {
  stall_after: Patience = 30s,  // how long a task may go without news before it's shown as stalled
}

data Output {
  json: Bool,  // print the daemon's reply as it is
}

data HistoryOptions {
  json: Bool,   // print the daemon's reply as it is
  clear: Bool,  // drop the history of TASK and all below it
}

type Patience = Duration where it > 0s, "has to be more than zero"

data Figures {
  weight: Weight?,    // the task's share of its parent, beside its siblings' (1 if never given)
  total: Units?,      // how many units it has
  done: Units = 0,    // how many are done so far, in all
  workers: Workers?,  // how many of its children run at once
  pid: Pid?,          // the process that does the work, if not the one that ran this command
}

Options is cli.Cli { parent as "--parent PATH", command as "COMMAND" }
Output is cli.Cli {}
HistoryOptions is cli.Cli {}
Serve is cli.Cli {}
Figures is cli.Cli {}

const exit_refused: u8 = 1
const exit_no_answer: u8 = 3

fn board_folder() -> Path {
  settings.path("BOARD_DIR")
    else settings.path("XDG_RUNTIME_DIR/progress-board")
    else settings.path("HOME/.local/state/progress-board")
    else fail settings.invalid("BOARD_DIR", "it isn't set, and nor is HOME")
}

// This is never the runtime folder, which doesn't outlast a login.
fn history_folder() -> Path? {
  settings.path("BOARD_DIR") else settings.path("HOME/.local/state/progress-board")
}

// If this command can't tell what ran it, that's left to the daemon.
fn own_script() -> Reporter {
  family = processes.own_family() catch _ { none }
  if family is some(found) { :family(found) } else { :senders_script }
}

fn Figures.update(self, task: Str, parent: Str) -> Update {
  process: Reporter = if @pid is some(pid) { :pid(pid) } else { own_script() }
  Update { task, parent, process, weight: @weight, total: @total, done: @done, workers: @workers }
}

fn complain(exit_code: u8, message: Str) -> u8 {
  io.report(exit_code, "board: {system.unquoted_line(message)}")
}

fn run_daemon(folder: Path, options: Serve) -> u8 {
  daemon.serve(folder, history_folder(), options.stall_after) catch e {
    return complain(exit_refused, "{e}")
  }

  0
}

// A time is always shown with its zone's name, so UTC can't be mistaken for local time.
fn local_zone() -> Zone {
  zone.local(system.time_zone()) catch _ { Zone.new_utc() }
}

fn run_client(folder: Path, request: Request, output: Output = Output { json: false }) -> u8 {
  reply = client.ask(folder, request) catch e {
    return complain(exit_no_answer, "no answer from a daemon in {folder.display()}: {e}")
  }

  match reply {
    :ok => {}
    :already_finished =>
      return complain(0, "that task has already finished. To run it again, forget it first")
    :status(_) | :history(_) if output.json => Console.print(reply.encode())
    :status(status) => Console.print(display.show(status, Clock.now(), local_zone()).trim_end())
    :history(listing) => Console.print(display.show_history(listing).trim_end())
    :refused(refusal) => return complain(exit_refused, refusal.reason)
  }

  0
}

fn main() -> u8 {
  options = cli.read<Options>("board") catch e { return cli.report(e) }
  folder = board_folder()
  parent: Text = options.parent else "{settings.text("BOARD_PARENT") else ""}"
  match options.command {
    :serve(serve) => run_daemon(folder, serve)
    :plan(task, figures) => run_client(folder, :plan(figures.update(task, parent)))
    :report(task, figures) => run_client(folder, :report(figures.update(task, parent)))
    :finish(task, figures) => run_client(folder, :finish(figures.update(task, parent)))
    :status(task, output) => run_client(folder, :status(Query { task, parent }), output)
    :forget(task) => run_client(folder, :forget(Branch { task, parent }))
    :history(none, flags) if flags.clear => cli.report(cli.invalid("board", "--clear needs a TASK"))
    :history(task, flags) => {
      query = HistoryQuery { task, parent, clear: flags.clear }
      run_client(folder, :history(query), Output { json: flags.json })
    }
  }
}
