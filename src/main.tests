// Helpers for the tests in scenes/, which run the daemon and its clients on a simulated machine.
import json
import net
import streams
import tasks
import unix { FakeMachine, ProcessInfo }
import server/scenarios { CommandResult, HostProcess, run_command, start_command }
import ./protocol { Reply }
import ./summary { Summary }

// A simulated command has no parent, so one that needs a living script names this one.
pub const script_pid = 77
pub const script = ProcessInfo { name: "sh", parent: 1, memory: none, start_time: 1 }

pub fn machine_with_script() -> FakeMachine {
  FakeMachine { processes: Map.of_pairs([(script_pid, script)]) }
}

pub fn with_machine(settings: [Str] = ["BOARD_DIR=run"], scene: fn()) {
  scenarios.run(main, autostart: false, settings: settings, scene: scene)
}

pub fn start_daemon(stall_after: Duration? = none) -> HostProcess {
  daemon =
    start_command(if stall_after is some(limit) { "serve --stall-after {limit}" } else { "serve" })
  _ = tasks.sleep(1s)
  daemon
}

pub fn stop_cleanly(daemon: HostProcess) {
  daemon.signal(:term)
  expect daemon.wait_for_exit(1s) == 0
}

pub fn with_daemon(stall_after: Duration? = none, scene: fn()) {
  with_machine(() => {
    _ = start_daemon(stall_after)
    scene()
  })
}

pub fn run_ok(arguments: Str) { expect run_command(arguments) == CommandResult {} }

// Makes a `plan`, a `report` or a `finish` speak for the living script.
pub fn from_script(command: Str) -> Text { "{command} --pid {script_pid}" }

// Runs the script's commands and pauses, such as "report a; 2s; finish a".
pub fn play(steps: Str) {
  for step in steps.split_text("; ") {
    if step.trim_suffix("s").to_float() is some(seconds) {
      _ = tasks.sleep(Duration.from_float_seconds(seconds) else panic("not a pause: {step}"))
    } else if step.cut(' ').0 is "plan" | "report" | "finish" {
      run_ok(from_script(step))
    } else {
      run_ok(step)
    }
  }
}

// A job whose two steps take 4 seconds and 2.
pub const job_start = "forget job; report job; plan job/build; plan job/ship; report job/build"
pub const job_end = "finish job/build; report job/ship; 2s; finish job/ship; finish job"

pub fn run_job() { play("{job_start}; 4s; {job_end}") }

// What `status` prints, for a branch that isn't complete.
pub data Screen { headline: Text, holdup: Text, rows: List<Text> }

pub fn screen(task: Str) -> Screen {
  printed = run_command("status {task}").stdout
  lines = printed.lines()
  [headline, holdup, "", ..] = lines else panic("not a status with a holdup: {printed}")
  Screen { headline, holdup, rows: lines[3..].map(row => copy row) }
}

pub fn tree(task: Str) -> Summary {
  printed = run_command("status --json {task}").stdout
  some(:status(status)) = json.try_decode<Reply>(printed) else panic("not a status: {printed}")
  status.tree
}

pub fn states(paths: [Str]) -> Text { paths.map(path => tree(path).state.name).join(" ") }

pub fn tenths(time: Duration) -> Duration { (time + 50ms).round_down(100ms) }

// Each task's time left. None of them may be rough.
pub fn times_left(paths: [Str]) -> List<Duration?> {
  estimates = paths.map(path => tree(path).estimate)
  expect estimates.all(estimate => estimate?.is_rough != true)
  estimates.map(estimate => estimate.map(known => tenths(known.left)))
}

// Each path that has runs, with its usual time and their number.
pub fn learned(task: Str = "") -> List<(Text, Duration, Int)> {
  printed = run_command("history --json {task}").stdout
  some(:history(listing)) = json.try_decode<Reply>(printed) else panic("not a history: {printed}")
  listing.tasks.map(each => (each.task, tenths(each.usual_seconds), each.runs))
}

// Reads until the daemon hangs up or has sent `wanted` replies, and fails if it does neither.
pub fn read_replies(daemon: net.Conn, wanted: Int) -> List<Reply> {
  var lines = streams.LineReader.new(1 << 20), replies = List<Reply>()
  while replies.size < wanted {
    has_line = tasks.limit_waits(1m, () => daemon.next_line(edit lines)) catch e {
      if e.cause is not :gone { fail e }
      false
    }

    if not has_line { break }
    replies.push(json.decode<Reply>(lines.line()))
  }

  replies
}
