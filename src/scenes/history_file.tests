// The history's file: where it is, what it outlasts, and a user's files that get in its way.
import io
import json
import net
import tasks
import server/scenarios {
  CommandResult, HostProcess, main_host, read_file, read_file_bytes, remove_file, run_command,
  start_command, write_file,
}
import ../main {
  from_script, learned, machine_with_script, play, read_replies, run_job, run_ok, script_pid,
  start_daemon, stop_cleanly, with_machine,
}
import ../protocol { Branch, Request, Update }

with Machine = machine_with_script()

fn restart(daemon: HostProcess) -> HostProcess {
  stop_cleanly(daemon)
  start_daemon()
}

fn learned_tasks() -> List<Text> { learned().map(((task, _, _)) => task) }

// Runs the tasks t0 to t2 in turn, each for no time.
fn run_briefly(daemon: net.Conn, runs: Int) {
  for n in 0..runs {
    update = Update { task: "t{n % 3}", process: :pid(script_pid) }
    requests: List<Request> = [
      :report(update),
      :finish(update),
      :forget(Branch { task: update.task }),
    ]
    daemon.add(requests.map(request => json.encode(request) + "\n").join(""))
    expect read_replies(daemon, 3).size == 3
  }
}

// A fault may also keep the daemon from checking on a process. It then refuses, and is asked again.
fn run_despite_faults(task: Str) {
  for verb in ["report", "finish"] {
    var outcome = run_command(from_script("{verb} {task}"))
    while outcome.stderr.contains("can't check on") {
      outcome = run_command(from_script("{verb} {task}"))
    }

    expect outcome == CommandResult {}
  }

  play("0.3s")
}

// The files in the daemon's folder that hold just these bytes.
fn files_holding(contents: [u8]) -> List<Text> {
  paths = io.list_names("run").filter(name => name != "socket").map(name => "run/{name}")
  paths.filter(path => read_file_bytes(path) is some(found) and found == contents)
}

fn is_named_by(daemon: HostProcess, path: Str) -> Bool { daemon.stderr().words().has(path) }

const history_start = "progress-board history 1\n"

type Offset = Int where 0 <= it < 25  // a place in `history_start`

// Most of these are as like the daemon's own file as they can be.
type Notes = bytes(List<u8>) | cut_at(Offset) | changed_at(Offset) | same_size | quoting_history

fn Notes.contents(self, saved: [u8]) -> List<u8> {
  match self {
    :bytes(bytes) => bytes
    :cut_at(at) => copy history_start.bytes[..at]
    :changed_at(at) => concat([history_start[..at], "#", saved[min(at + 1, saved.size)..]])
    :same_size => List.filled(saved.size, u8('x'))
    :quoting_history => concat(["A copy:\n", saved])
  }
}

type FolderStep = write(Notes) | run_task | clear_task | stop_and_start | kill_and_start

test "history outlasts a kill and a clean stop, and junk only loses it" with scenarios {
  with_machine(() => {
    var daemon = start_daemon()
    run_job()
    play("report jobs; 1s; finish jobs; 2s")
    daemon.signal(:kill)
    daemon = start_daemon()
    expect run_command("status").stdout == "No tasks.\n"
    expect learned() == [("job", 6s, 1), ("job/build", 4s, 1), ("job/ship", 2s, 1), ("jobs", 1s, 1)]

    run_ok("history job --clear")
    daemon = restart(daemon)
    expect learned() == [("jobs", 1s, 1)] and daemon.stderr() == ""

    daemon.signal(:int)
    expect daemon.wait_for_exit(1s) == 0
    write_file("run/history", each("junk", "junk\n", "", "\0".repeat(100_000)))
    daemon = start_daemon()
    expect daemon.stderr().contains("history") and run_command("history").stdout == "No history.\n"
    play("report jobs; 3s; finish jobs")
    daemon = restart(daemon)
    expect learned() == [("jobs", 3s, 1)] and daemon.stderr() == ""
  })
}

test "damage to one line of the history loses only that line" with scenarios {
  with_machine(() => {
    var daemon = start_daemon()
    play("report a; report b; 1s; finish a; finish b; 1s")
    daemon.signal(:kill)
    saved = read_file("run/history") else panic("nothing was saved")
    write_file("run/history", each(saved.replace(`"b"`, `"c"`), copy saved[..saved.size - 9]))
    daemon = start_daemon()
    expect daemon.stderr().contains("damaged") and learned() == [("a", 1s, 1)]
    play("report d; 1s; finish d")
    daemon = restart(daemon)
    expect daemon.stderr() == "" and learned() == [("a", 1s, 1), ("d", 1s, 1)]
  })
}

test "a history's file doesn't grow with every run" with scenarios {
  with_machine(() => {
    first = start_daemon()
    play("report old; 2s; finish old")
    run_briefly(net.connect_at("run/socket"), 1100)
    play("1s")
    expect read_file("run/history")?.lines().size is some(0..200)
    play("report new; 1s; finish new")
    before = learned()
    expect before.map(((_, _, runs)) => runs) == [1, 1, 5, 5, 5]
    expect restart(first).stderr() == "" and learned() == before
  })
}

test "a daemon whose disk is full warns once, serves, and saves when there's room" with scenarios {
  with_machine(() => {
    daemon = start_daemon()
    main_host().edit_disk(disk => disk.free_bytes = 0)
    play("report a; 1s; finish a; 20s")
    expect daemon.stderr().count("history can't be saved") == 1 and learned() == [("a", 1s, 1)]
    main_host().edit_disk(disk => disk.free_bytes = 1 << 20)
    if each(true, false) {
      play("6s")
      daemon.signal(:kill)
    } else {
      daemon.signal(:term)
    }

    _ = daemon.wait_for_exit(1s)
    expect start_daemon().stderr() == "" and learned() == [("a", 1s, 1)]
  })
}

test "whatever the disk does, a daemon serves, and saves all that it learned once it can"
    with scenarios {
  with_machine(() => {
    first = start_daemon()
    play("report a; finish a; 1s")
    simulate(only: [:error, :slow], () => {
      run_despite_faults("b")
      remove_file("run/history")  // This calls for a rewrite.
      for task in ["c", "d", "e"] { run_despite_faults(task) }
    })

    play("60s")
    expect restart(first).stderr() == "" and learned_tasks() == ["a", "b", "c", "d", "e"]
  })
}

test "history is kept under HOME, where a second daemon doesn't overwrite it" with scenarios {
  with_machine(settings: ["HOME=/home/ann"], () => {
    first = start_command("XDG_RUNTIME_DIR=/run/ann serve")
    play("1s")
    second = start_command("serve")
    play("1s; report b; finish b")
    for verb in ["report", "finish"] { run_ok(from_script("XDG_RUNTIME_DIR=/run/ann {verb} a")) }
    for daemon in [first, second] { stop_cleanly(daemon) }
    expect first.stderr() == "" and second.stderr().contains("another daemon keeps its own")
    expect read_file("/home/ann/.local/state/progress-board/history") is not none
    _ = start_daemon()
    expect learned() == [("a", 0s, 1)]
  })
}

test "with nowhere to keep history, the daemon warns and serves" with scenarios {
  with_machine(settings: ["XDG_RUNTIME_DIR=/run/ann"], () => {
    daemon = start_daemon()
    play("report a; 1s; finish a")
    expect learned() == [("a", 1s, 1)]
    expect daemon.stderr() == "board: history can't be saved: neither BOARD_DIR nor HOME is set\n"
  })
}

test "a user's own file named history is moved aside, each time to a new name" with scenarios {
  with_machine(() => {
    write_file("run/history", "my own notes\n")
    var daemon = start_daemon()
    expect files_holding("my own notes\n") is [first] and is_named_by(daemon, first)
    expect daemon.stderr().lines().size == 1

    play("report a; 1s; finish a")
    daemon = restart(daemon)
    expect daemon.stderr() == "" and learned() == [("a", 1s, 1)]

    stop_cleanly(daemon)
    write_file("run/history", "more notes\n")
    daemon = start_daemon()
    expect files_holding("more notes\n") is [second] and is_named_by(daemon, second)
    expect files_holding("my own notes\n").size == 1
  })
}

test "only a file that doesn't begin as a history is moved, and its whole lines are still read"
    with scenarios {
  with_machine(() => {
    var daemon = start_daemon()
    play("report a; 1s; finish a; 1s")
    saved = read_file("run/history") else panic("nothing was saved")
    (damaged, copies) = each(("", 0), (saved + "junk", 0), ("#" + saved, 1))
    write_file("run/history", damaged)
    daemon = restart(daemon)
    expect files_holding(damaged).count(path => path != "run/history.lock") == copies
    expect daemon.stderr().count("damaged") == 1 - copies
    expect learned().size == if damaged.is_empty() { 0 } else { 1 }
  })
}

test "a user's file that can't be moved is left alone, and nothing is saved" with scenarios {
  with_machine(() => {
    write_file("run/history", "my own notes\n")
    main_host().edit_disk(disk => disk.denied = ["run/history.moved.1"])
    daemon = start_daemon()
    play("report a; 1s; finish a; 20s")
    expect learned() == [("a", 1s, 1)]
    stop_cleanly(daemon)
    expect daemon.stderr().lines() is [warning] and warning.contains("history can't be saved")
    expect files_holding("my own notes\n") == ["run/history"]
  })
}

test "a user's file outlasts any fault or crash as the daemon starts" with scenarios {
  with_machine(() => {
    write_file("run/history", "my own notes\n")
    simulate(() => {
      daemon = start_daemon()
      daemon.signal(:term)
      _ = daemon.wait_for_exit(1m)
    })

    expect files_holding("my own notes\n").size == 1
  })
}

test "whenever a user writes a file named history, the daemon never destroys it" (
  steps: List<FolderStep>,
) with scenarios {
  set_time_limit(120s)
  with_machine(() => {
    var daemon = start_daemon(), users_files = List<List<u8>>()
    for step in steps.first_items(8) + [:run_task, :stop_and_start] {
      match step {
        :write(notes) => {
          replaced = read_file_bytes("run/history") else []
          if users_files.find(replaced) is some(at) { _ = users_files.remove(at) }
          contents = notes.contents(replaced)
          write_file("run/history", contents)
          if not (contents.is_empty() or contents.starts_with(history_start)) {
            users_files.push(contents)
          }
        }
        :run_task => play("forget a; report a; finish a; 1s")
        :clear_task => play("history a --clear; 1s")
        :stop_and_start => daemon = restart(daemon)
        :kill_and_start => {
          daemon.signal(:kill)
          daemon = start_daemon()
        }
      }

      for contents in users_files {
        expect files_holding(contents).size == users_files.count(other => other == contents)
      }
    }

    // None of that kept it from saving.
    expect daemon.stderr() == "" and learned_tasks() == ["a"]
  })
}
