// These tests run the daemon and its clients on a simulated machine.
import io
import json
import net
import sockets { Credentials }
import streams
import tasks
import unix { FakeMachine, ProcessInfo }
import server/scenarios {
  CommandResult, HostProcess, main_host, read_file, read_file_bytes, remove_file, run_command,
  start_command, write_file,
}
import ./protocol { Branch, Query, Reply, Request, Update }
import ./summary { Summary }

// A simulated command has no parent, so one that needs a living script names this one.
const script_pid = 77
const script = ProcessInfo { name: "sh", parent: 1, memory: none, start_time: 1 }

with Machine = FakeMachine { processes: Map.of_pairs([(script_pid, script)]) }

fn with_machine(settings: [Str] = ["BOARD_DIR=run"], scene: fn()) {
  scenarios.run(main, autostart: false, settings: settings, scene: scene)
}

fn start_daemon(stall_after: Duration? = none) -> HostProcess {
  daemon =
    start_command(if stall_after is some(limit) { "serve --stall-after {limit}" } else { "serve" })
  _ = tasks.sleep(1s)
  daemon
}

fn stop_cleanly(daemon: HostProcess) {
  daemon.signal(:term)
  expect daemon.wait_for_exit(1s) == 0
}

fn with_daemon(stall_after: Duration? = none, scene: fn()) {
  with_machine(() => {
    _ = start_daemon(stall_after)
    scene()
  })
}

fn run_ok(arguments: Str) { expect run_command(arguments) == CommandResult {} }

// Makes a `plan`, a `report` or a `finish` speak for the living script.
fn from_script(command: Str) -> Text { "{command} --pid {script_pid}" }

// Runs the script's commands and pauses, such as "report a; 2s; finish a".
fn play(steps: Str) {
  for step in steps.split_text("; ") {
    if step.trim_suffix("s").to_float() is some(seconds) {
      _ = tasks.sleep(Duration.from_float_seconds(seconds) else panic("not a pause: {step}"))
    } else if step.cut(' ').0 is "plan" | "report" | "finish" {
      run_ok(from_script(step))
    } else {
      run_ok(step)
    }
  }
}

// A job whose two steps take 4 seconds and 2.
const job_start = "forget job; report job; plan job/build; plan job/ship; report job/build"
const job_end = "finish job/build; report job/ship; 2s; finish job/ship; finish job"

fn run_job() { play("{job_start}; 4s; {job_end}") }

// What `status` prints, for a branch that isn't complete.
data Screen { headline: Text, holdup: Text, rows: List<Text> }

fn screen(task: Str) -> Screen {
  printed = run_command("status {task}").stdout
  lines = printed.lines()
  [headline, holdup, "", ..] = lines else panic("not a status with a holdup: {printed}")
  Screen { headline, holdup, rows: lines[3..].map(row => copy row) }
}

fn tree(task: Str) -> Summary {
  printed = run_command("status --json {task}").stdout
  some(:status(status)) = json.try_decode<Reply>(printed) else panic("not a status: {printed}")
  status.tree
}

fn states(paths: [Str]) -> Text { paths.map(path => tree(path).state.name).join(" ") }

fn tenths(time: Duration) -> Duration { (time + 50ms).round_down(100ms) }

// Each task's time left. None of them may be rough.
fn times_left(paths: [Str]) -> List<Duration?> {
  estimates = paths.map(path => tree(path).estimate)
  expect estimates.all(estimate => estimate?.is_rough != true)
  estimates.map(estimate => estimate.map(known => tenths(known.left)))
}

// Each path that has runs, with its usual time and their number.
fn learned(task: Str = "") -> List<(Text, Duration, Int)> {
  printed = run_command("history --json {task}").stdout
  some(:history(listing)) = json.try_decode<Reply>(printed) else panic("not a history: {printed}")
  listing.tasks.map(each => (each.task, tenths(each.usual_seconds), each.runs))
}

// Reads until the daemon hangs up or has sent `wanted` replies, and fails if it does neither.
fn read_replies(daemon: net.Conn, wanted: Int) -> List<Reply> {
  var lines = streams.LineReader.new(1 << 20), replies = List<Reply>()
  while replies.size < wanted {
    has_line = tasks.limit_waits(1m, () => daemon.next_line(edit lines)) catch e {
      if e.cause is not :gone { fail e }
      false
    }

    if not has_line { break }
    replies.push(json.decode<Reply>(lines.line()))
  }

  replies
}

test "a parent comes from the option, or else from the environment" with scenarios {
  with_daemon(() => {
    run_ok("BOARD_PARENT=release report build --total 4 --done 1")
    run_ok("BOARD_PARENT=other finish test --parent release")
    expect tree("release").millionths == 625_000
    expect tree("").children.size == 1
  })
}

test "clients that report at once, some twice, are each counted once" with scenarios {
  with_daemon(() => {
    _ = tasks.map_index(24, n => run_ok("report all/t{n % 3} --total 8 --done {n % 12 / 3 + 1}"))
    expect tree("all").children.map(child => child.done) == [4, 4, 4]
  })
}

test "each kind of failure has its exit code" with scenarios {
  with_machine(() => {
    expect run_command("status").exit_code == 3
    expect run_command("report a --weight 0").exit_code == 2
    _ = start_daemon()
    expect run_command("status a")
      == CommandResult { exit_code: 1, stderr: "board: there's no task a\n" }
  })
}

test "a second daemon refuses to start, until the first has gone" with scenarios {
  with_machine(() => {
    first = start_daemon()
    expect run_command("serve")
      == CommandResult { exit_code: 1, stderr: "board: another daemon is already serving run\n" }
    run_ok("plan a")

    first.signal(:kill)
    second = start_daemon()
    run_ok("plan a")
    stop_cleanly(second)
  })
}

test "the daemon is told how long a silence makes a stall" with scenarios {
  with_daemon(stall_after: 5m, () => {
    play("report a; 240s")
    expect tree("a").state == :running
    play("60s")
    expect tree("a").state == :stalled
  })
}

test "a status shows just the branch that was asked for" with scenarios {
  with_daemon(() => {
    run_ok("finish a/b")
    run_ok("plan a/c")
    expect run_command("status b --parent a").stdout
      == "100.0% done, all complete.\n\na/b  [####################]  100.0%    complete\n"
  })
}

test "a task is run again by forgetting it, and a script that doesn't is warned" with scenarios {
  with_daemon(() => {
    play("forget a; report a --done 9")
    expect run_command("forget a").exit_code == 1
    run_ok("finish a")
    run_ok("finish a")
    again = run_command(from_script("report a --done 1"))
    expect again.exit_code == 0 and again.stderr.contains("already finished")

    play("forget a; report a --done 1")
    expect tree("a").state == :running and tree("a").done == 1
  })
}

test "each command passes on its stage, its weight and its parent" with scenarios {
  with_daemon(() => {
    play("plan b --parent a --weight 3")
    run_ok("finish a/c")
    expect tree("a/b").state == :planned and tree("a").millionths == 250_000
    run_ok("forget c --parent a")
    expect tree("a").children.map(child => child.name) == ["b"]
  })
}

test "clients that forget while others report never remove live work" with scenarios {
  with_daemon(() => {
    run_ok("finish all/old")
    _ = tasks.map_index(24, n => match n % 3 {
      0 => play("report all/t{n} --done 1")
      1 => run_ok("forget all/old")
      else => _ = run_command("forget all")  // It's only refused if it comes after a report.
    })

    expect tree("all").children.map(child => child.done) == [1; 8]
  })
}

test "neither the daemon nor a client deals with another user" with scenarios {
  with_daemon(() => {
    root = Credentials { process: script_pid, user: 0, group: 0 }

    // The client checks first, and then the daemon.
    Sockets.peer_credentials.answer_next(:known(root))
    Sockets.peer_credentials.answer_next(:known(Credentials { ..root, user: 1000 }))
    expect run_command("finish a")
      == CommandResult { exit_code: 1, stderr: "board: this board is another user's\n" }

    Sockets.peer_credentials.answer_next(:unknown)
    expect run_command("finish a").exit_code == 3
    expect tree("").children.is_empty()
  })
}

test "a client that's slow to read a long status isn't left waiting for the rest" with scenarios {
  with_daemon(() => {
    daemon = net.connect_at("run/socket")
    for n in 0..200 {
      daemon.add(`{"type":"finish","task":"` + "{n}".pad_start(255, 'x') + `"}` + "\n")
    }

    expect read_replies(daemon, 200).size == 200
    daemon.add(`{"type":"status"}` + "\n")
    _ = tasks.sleep(1m)
    expect read_replies(daemon, 1).is_empty()
  })
}

type Seconds = Int where 0 <= it <= 200

test "however long a client pauses, its replies come in step or it's hung up on" (pause: Seconds)
    with scenarios {
  with_daemon(() => {
    // Each of these is refused by its name. Together, the refusals are more than the socket holds.
    names = List.filled_by(300, n => "{n}".pad_start(200, 'x'))
    daemon = net.connect_at("run/socket")
    daemon.add(names.map(name => json.encode(Request.status(Query { task: name })) + "\n").join(""))
    _ = tasks.sleep(1s * pause)

    replies = read_replies(daemon, names.size)
    for at, reply in replies {
      expect reply is :refused(why) and why.reason.ends_with(names[at])
    }

    expect pause >= 30 or replies.size == names.size
  })
}

test "a refusal is shown even if the daemon hangs up before the request is all sent"
    with scenarios {
  with_daemon(() => {
    expect run_command("report {"x".repeat(300_000)}")
      == CommandResult { exit_code: 1, stderr: "board: a request can't be over 65536 bytes\n" }
  })
}

test "a command tells why its connection was refused, however much it has sent" with scenarios {
  with_daemon(() => {
    user = each(0, 1000)
    name = "x".repeat(each(1, 60_000, 70_000, 300_000))
    root = Credentials { process: script_pid, user: 0, group: 0 }
    Sockets.peer_credentials.answer_next(:known(root))
    Sockets.peer_credentials.answer_next(:known(Credentials { ..root, user }))

    // If the user is let in, the daemon then fails to look its process up.
    Machine.process.answer_next(:failed(:too_many))
    refused = run_command(from_script("finish {name}"))
    expect refused.exit_code == 1
    expect refused.stderr.contains(if user == 0 { "can't check on" } else { "another user's" })
  })
}

// Runs `scene` once ci/test has counted half of its units, between ci/env's two steps.
fn with_half_a_test(reported: [Str], scene: fn()) {
  with_daemon(stall_after: 2s, () => {
    for task in reported { play("report {task}") }
    play("plan ci/env/teardown; finish ci/env/setup; report ci/test --total 20")
    for done in 1..=10 { play("0.4s; report ci/test --done {done}") }
    scene()
  })
}

test "a branch that waits its turn is only stalled once the job hangs between steps"
    with scenarios {
  with_half_a_test(["ci"], () => {
    expect states(["ci", "ci/env", "ci/test"]) == "running waiting running"
    expect tree("ci").millionths == 500_000 and tree("ci/env").millionths == 500_000
    expect screen("").holdup.starts_with("Held up by ci/test:")
    expect not screen("").headline.contains("if the stall ends now")
    expect screen("ci/env").holdup == "Held up by ci/env/teardown: not started."
    expect screen("").rows[1].ends_with(" waiting")
    expect run_command("status --json ci/env").stdout.contains(`"state":"waiting"`)

    play("3s")
    expect states(["ci", "ci/env", "ci/test"]) == "stalled waiting stalled"
    expect screen("").holdup.starts_with("Held up by ci/test: stalled")

    play("finish ci/test")
    expect states(["ci", "ci/env"]) == "running waiting" and tree("ci").millionths == 750_000

    play("3s")
    expect states(["ci", "ci/env"]) == "stalled stalled"
    expect tree("ci").children[0].state == :stalled
    expect screen(each("", "ci/env")).holdup.starts_with("Held up by ci/env/teardown: stalled")
  })
}

test "a branch that has reported is watched between its steps" with scenarios {
  with_half_a_test(["ci", "ci/env"], () => {
    expect states(["ci", "ci/env"]) == "running stalled"
    expect screen("").holdup.starts_with("Held up by ci/env: stalled")
  })
}

test "a run lasts from the first report to the first finish, and outlasts its task" with scenarios {
  with_daemon(stall_after: 1s, () => {
    expect run_command("history") == CommandResult { stdout: "No history.\n" }
    play("report g/a; 1s; report g/a; 1s; finish g/a; 1s; finish g/a; finish g/b")
    expect run_command(from_script("report g/b")).exit_code == 0
    play("finish g/b; forget g")
    expect learned() == [("g/a", 2s, 1)]
    expect run_command("history").stdout == "g/a  usually 2s  1 run\n"
  })
}

test "the usual time follows the last five runs" with scenarios {
  with_daemon(stall_after: 1s, () => {
    var seen = List<(Text, Duration, Int)>()
    for took in ["1.8s", "0.2s", "0.6s", "1.2s", "2.4s", "0.2s"] {
      play("report a; {took}; finish a; forget a")
      seen.append(learned())
    }

    expect seen.map(((_, usual, runs)) => (usual, runs))
      == [(1.8s, 1), (1.8s, 2), (0.6s, 3), (1.2s, 4), (1.2s, 5), (0.6s, 5)]
  })
}

test "history is listed and cleared by branch, and never cleared whole" with scenarios {
  with_daemon(() => {
    play("report a/b; report a/c; 1s; finish a/b; finish a/c")
    expect learned("b --parent a") == [("a/b", 1s, 1)]
    expect run_command("history z") == CommandResult { stdout: "No history.\n" }
    expect run_command(each("", "BOARD_PARENT=a ") + "history --clear").exit_code == 2
    run_ok("BOARD_PARENT=a history b --clear")
    expect learned() == [("a/c", 1s, 1)] and tree("a/b").state == :complete
  })
}

test "clients that finish the same tasks at once teach each run once" with scenarios {
  with_daemon(() => {
    play("report t0; report t1; 1s")
    _ = tasks.map_index(24, n => run_ok("finish t{n % 2}"))
    expect learned().map(((task, _, runs)) => (task, runs)) == [("t0", 1), ("t1", 1)]
  })
}

test "a second run has estimates from the start, and its quiet steps don't stall" with scenarios {
  with_daemon(stall_after: 1s, () => {
    play("{job_start}; 3s")
    expect states(["job/build"]) == "stalled"
    expect not run_command("status --json").stdout.contains("usual")
    play("1s; {job_end}; {job_start}; 1s")
    expect tree("job").millionths == 0 and states(["job/ship"]) == "planned"
    expect times_left(["job", "job/build", "job/ship"]) == [5s, 3s, 2s]
    expect screen("job/build").rows[0].ends_with(" (usually 4s)")
    printed = run_command("status --json job/build").stdout
    expect printed.contains(`"usual_seconds":4`) and not printed.contains("overdue")

    play("2s")
    expect states(["job", "job/build", "job/ship"]) == "running running planned"
    expect screen("").holdup.starts_with("Held up by job/build: it will finish last")
  })
}

test "a parent's usual time covers steps that weren't planned" with scenarios {
  with_daemon(stall_after: 1s, () => {
    run_job()
    play("forget job; report job; report job/build; 1s")
    expect tree("job").children.size == 1 and times_left(["job", "job/build"]) == [5s, 3s]
  })
}

test "a step that hangs is overdue, and then stalled" with scenarios {
  with_daemon(stall_after: 1s, () => {
    run_job()
    play("{job_start}; 5s")
    expect states(["job/build"]) == "running" and times_left(["job", "job/build"]) == [2s, 0s]
    expect screen("job/build").rows[0].ends_with(" (overdue, usually 4s)")
    expect run_command("status --json job/build").stdout.contains(`"overdue":true`)

    play("4s")
    expect states(["job", "job/build"]) == "stalled stalled"
    expect times_left(["job", "job/build"]) == [none, none]
    expect screen("").holdup.starts_with("Held up by job/build: stalled")
  })
}

test "a run that's killed has no estimate, and isn't learned" with scenarios {
  with_daemon(stall_after: 1s, () => {
    run_job()
    play("{job_start}; 1s")
    _ = Machine.processes.swap_remove(script_pid)
    expect states(["job", "job/build", "job/ship"]) == "abandoned abandoned abandoned"
    expect times_left(["", "job", "job/build", "job/ship"]) == [none, none, none, none]

    Machine.processes[78] = ProcessInfo { ..script, start_time: 2 }
    run_ok("finish job/build --pid 78")
    expect learned("job/build") == [("job/build", 4s, 1)]
  })
}

test "a task that counts goes by its pace once it has one, and still stalls" with scenarios {
  with_daemon(stall_after: 1s, () => {
    play("report copy; 4s; finish copy; forget copy; report copy --total 10")
    expect times_left(["copy"]) == [4s]
    for done in 1..=5 { play("0.3s; report copy --done {done}") }
    expect times_left(["copy"]) == [1.5s]
    play("1.5s")
    expect states(["copy"]) == "stalled"
  })
}

test "clearing takes a usual time from a running task at once, and its run is still learned"
    with scenarios {
  with_daemon(stall_after: 1s, () => {
    run_job()
    play("{job_start}; 3s; history job/build --clear")
    expect states(["job/build"]) == "stalled" and tree("job/build").usual is none
    play("finish job/build")
    expect learned("job/build") == [("job/build", 3s, 1)]
  })
}

fn restart(daemon: HostProcess) -> HostProcess {
  stop_cleanly(daemon)
  start_daemon()
}

test "history outlasts a kill and a clean stop, and junk only loses it" with scenarios {
  with_machine(() => {
    var daemon = start_daemon()
    run_job()
    play("report jobs; 1s; finish jobs; 2s")
    daemon.signal(:kill)
    daemon = start_daemon()
    expect run_command("status").stdout == "No tasks.\n"
    expect learned() == [("job", 6s, 1), ("job/build", 4s, 1), ("job/ship", 2s, 1), ("jobs", 1s, 1)]

    run_ok("history job --clear")
    daemon = restart(daemon)
    expect learned() == [("jobs", 1s, 1)] and daemon.stderr() == ""

    daemon.signal(:int)
    expect daemon.wait_for_exit(1s) == 0
    write_file("run/history", each("junk", "junk\n", "", "\0".repeat(100_000)))
    daemon = start_daemon()
    expect daemon.stderr().contains("history") and run_command("history").stdout == "No history.\n"
    play("report jobs; 3s; finish jobs")
    daemon = restart(daemon)
    expect learned() == [("jobs", 3s, 1)] and daemon.stderr() == ""
  })
}

test "damage to one line of the history loses only that line" with scenarios {
  with_machine(() => {
    var daemon = start_daemon()
    play("report a; report b; 1s; finish a; finish b; 1s")
    daemon.signal(:kill)
    saved = read_file("run/history") else panic("nothing was saved")
    write_file("run/history", each(saved.replace(`"b"`, `"c"`), copy saved[..saved.size - 9]))
    daemon = start_daemon()
    expect daemon.stderr().contains("damaged") and learned() == [("a", 1s, 1)]
    play("report d; 1s; finish d")
    daemon = restart(daemon)
    expect daemon.stderr() == "" and learned() == [("a", 1s, 1), ("d", 1s, 1)]
  })
}

test "a daemon whose disk is full warns once, serves, and saves when there's room" with scenarios {
  with_machine(() => {
    daemon = start_daemon()
    main_host().edit_disk(disk => disk.free_bytes = 0)
    play("report a; 1s; finish a; 20s")
    expect daemon.stderr().count("history can't be saved") == 1 and learned() == [("a", 1s, 1)]
    main_host().edit_disk(disk => disk.free_bytes = 1 << 20)
    if each(true, false) {
      play("6s")
      daemon.signal(:kill)
    } else {
      daemon.signal(:term)
    }

    _ = daemon.wait_for_exit(1s)
    expect start_daemon().stderr() == "" and learned() == [("a", 1s, 1)]
  })
}

test "history is kept under HOME, where a second daemon doesn't overwrite it" with scenarios {
  with_machine(settings: ["HOME=/home/ann"], () => {
    first = start_command("XDG_RUNTIME_DIR=/run/ann serve")
    play("1s")
    second = start_command("serve")
    play("1s; report b; finish b")
    for verb in ["report", "finish"] { run_ok(from_script("XDG_RUNTIME_DIR=/run/ann {verb} a")) }
    for daemon in [first, second] { stop_cleanly(daemon) }
    expect first.stderr() == "" and second.stderr().contains("another daemon keeps its own")
    expect read_file("/home/ann/.local/state/progress-board/history") is not none
    _ = start_daemon()
    expect learned() == [("a", 0s, 1)]
  })
}

test "with nowhere to keep history, the daemon warns and serves" with scenarios {
  with_machine(settings: ["XDG_RUNTIME_DIR=/run/ann"], () => {
    daemon = start_daemon()
    play("report a; 1s; finish a")
    expect learned() == [("a", 1s, 1)]
    expect daemon.stderr() == "board: history can't be saved: neither BOARD_DIR nor HOME is set\n"
  })
}

// Runs the tasks t0 to t2 in turn, each for no time.
fn run_briefly(daemon: net.Conn, runs: Int) {
  for n in 0..runs {
    update = Update { task: "t{n % 3}", process: :pid(script_pid) }
    requests: List<Request> = [
      :report(update),
      :finish(update),
      :forget(Branch { task: update.task }),
    ]
    daemon.add(requests.map(request => json.encode(request) + "\n").join(""))
    expect read_replies(daemon, 3).size == 3
  }
}

test "a history's file doesn't grow with every run" with scenarios {
  with_machine(() => {
    first = start_daemon()
    play("report old; 2s; finish old")
    run_briefly(net.connect_at("run/socket"), 1100)
    play("1s")
    expect read_file("run/history")?.lines().size is some(0..200)
    play("report new; 1s; finish new")
    before = learned()
    expect before.map(((_, _, runs)) => runs) == [1, 1, 5, 5, 5]
    expect restart(first).stderr() == "" and learned() == before
  })
}

fn learned_tasks() -> List<Text> { learned().map(((task, _, _)) => task) }

// A fault may also keep the daemon from checking on a process. It then refuses, and is asked again.
fn run_despite_faults(task: Str) {
  for verb in ["report", "finish"] {
    var outcome = run_command(from_script("{verb} {task}"))
    while outcome.stderr.contains("can't check on") {
      outcome = run_command(from_script("{verb} {task}"))
    }

    expect outcome == CommandResult {}
  }

  play("0.3s")
}

test "whatever the disk does, a daemon serves, and saves all that it learned once it can"
    with scenarios {
  with_machine(() => {
    first = start_daemon()
    play("report a; finish a; 1s")
    simulate(only: [:error, :slow], () => {
      run_despite_faults("b")
      remove_file("run/history")  // This calls for a rewrite.
      for task in ["c", "d", "e"] { run_despite_faults(task) }
    })

    play("60s")
    expect restart(first).stderr() == "" and learned_tasks() == ["a", "b", "c", "d", "e"]
  })
}

fn shows_workers(task: Str) -> Bool {
  run_command("status --json {task}").stdout.contains("workers")
}

test "a number of workers is a whole number, and at least 1" with scenarios {
  with_daemon(() => {
    for bad in ["0", "-1", "1.5"] { expect run_command("plan z --workers {bad}").exit_code == 2 }
    daemon = net.connect_at("run/socket")
    daemon.add(`{"type":"plan","task":"z","workers":0}` + "\n")
    expect read_replies(daemon, 1) is [:refused(_)]
    expect run_command("status").stdout == "No tasks.\n"

    daemon.add(`{"type":"plan","task":"z","workers":2}` + "\n")
    expect read_replies(daemon, 1) is [:ok]
    expect run_command("status --json z").stdout.contains(`"workers":2`)
  })
}

test "any command gives its own task workers, which only the JSON shows, until it's forgotten"
    with scenarios {
  with_daemon(() => {
    verb = each("plan", "report", "finish")
    play("report a/b/c; {verb} a/b")
    rows = run_command("status").stdout
    play("{verb} a/b --workers 2")
    expect tree("a/b").workers == 2 and tree("a").workers is none and not shows_workers("a/b/c")
    expect run_command("status").stdout == rows

    play("finish a/b/c; finish a/b; forget a; report a/b")
    expect not shows_workers("")
  })
}

test "clients that give workers at once leave the largest number" with scenarios {
  with_daemon(() => {
    _ = tasks.map_index(24, n => play("{["plan", "report"][n % 2]} a --workers {1 + n % 7}"))
    expect tree("a").workers == 7
  })
}

// Runs a command on each shard of job/test up to `last`, all at once.
fn play_shards(verb: Str, last: Int) {
  _ = tasks.map_index(last, n => play("{verb} job/test/{n + 1}"))
}

// Eight shards usually take 2 seconds each, and job/ship takes 1.
fn with_learned_shards(scene: fn()) {
  with_daemon(() => {
    play_shards("report", 8)
    play("report job/ship; 1s; finish job/ship; 1s")
    play_shards("finish", 8)
    play("forget job")
    scene()
  })
}

test "shards share their parent's workers, whether they're planned or under way" with scenarios {
  with_learned_shards(() => {
    play_shards("plan", 8)
    expect times_left(["job/test"]) == [16s] and not shows_workers("job/test")
    play("plan job/test --workers 4")
    expect times_left(["job/test"]) == [4s] and tree("job/test").workers == 4
    expect states(["job/test"]) == "planned" and tree("job/test").millionths == 0
    for n in 1..=8 { expect times_left(["job/test/{n}"]) == [2s] }
    play("plan job/ship")
    expect times_left(["job"]) == [5s] and tree("job").workers is none

    play("report job/test")
    play_shards("report", 4)
    play("1s")
    expect times_left(["job/test", "job"]) == [3s, 4s]
    expect [1, 2, 3, 4].any(n => screen("").holdup.starts_with("Held up by job/test/{n}:"))
  })
}

test "the estimate goes by the largest number of workers, until it's forgotten" with scenarios {
  with_learned_shards(() => {
    play_shards("plan", 6)
    for option in [" --workers 3", " --workers 2", ""] {
      play("plan job/test{option}")
      expect tree("job/test").workers == 3 and times_left(["job/test"]) == [4s]
    }

    play("plan job/test --workers 4")
    expect times_left(["job/test"]) == [3s]
    play("forget job")
    play_shards("plan", 6)
    expect times_left(["job/test"]) == [12s] and not shows_workers("")
  })
}

test "children that are guessed share the workers too, and make the estimate rough" with scenarios {
  with_daemon(() => {
    play("report t --workers 2; plan t/a; plan t/b; plan t/c; plan t/d; plan t/e; report t/a")
    expect tree("t").estimate is none
    play("1s; finish t/a")
    expect tree("t").millionths == 200_000
    expect tree("t").estimate is some(estimate)
      and estimate.is_rough
      and tenths(estimate.left) == 2s
  })
}

test "a parent with workers still takes its usual time if that's longer" with scenarios {
  with_daemon(() => {
    play("report t; report t/1; report t/2; report t/3; report t/4; 1s")
    play("finish t/1; finish t/2; finish t/3; finish t/4; 4s; finish t; forget t")
    play("plan t --workers 2; plan t/1; plan t/2; plan t/3; plan t/4")
    expect times_left(["t"]) == [5s]
  })
}

test "workers don't shorten a task that has no children" with scenarios {
  with_daemon(() => {
    play("report copy --total 10 --workers 4")
    for done in 1..=5 { play("0.3s; report copy --done {done}") }
    expect times_left(["copy"]) == [1.5s]
  })
}

fn count_copy(first: Int, last: Int, options: Str) {
  for done in first..=last { play("0.2s; report copy --done {done}{options}") }
}

test "a scan before a late total is part of the run, but not of the pace" with scenarios {
  with_daemon(() => {
    play("report copy; 3s; report copy --total 20")
    count_copy(1, 10, " --total 20")
    expect times_left(["copy"]) == [2s]
    count_copy(11, 20, " --total 20")
    play("finish copy")
    expect learned() == [("copy", 7s, 1)]
  })
}

test "setup after the total was given is part of the pace" with scenarios {
  with_daemon(() => {
    play("report copy --total 20; 3s; report copy --total 20")
    count_copy(1, 10, " --total 20")
    expect times_left(["copy"]) == [5s]
  })
}

test "a task that's already counting keeps its pace when its total comes" with scenarios {
  with_daemon(() => {
    play("report copy")
    count_copy(1, 10, "")
    play("report copy --total 20")
    expect times_left(["copy"]) == [2s]
  })
}

test "a step is only given a finishing time once it has started" with scenarios {
  with_daemon(() => {
    play("report job/ship; 1.6s; finish job/ship; forget job; plan job/ship")
    unstarted = "0.0% done, about 2s left once it starts."
    for task in ["", "job", "job/ship"] { expect screen(task).headline == unstarted }

    run_ok("report job/build --pid 78")  // There's no such process.
    expect screen("job").headline == "0.0% done, and can't finish."
      and screen("job/ship").headline == unstarted
    expect screen("job/ship").rows[0].ends_with(" planned (usually 2s)")

    play("report job/ship")
    expect screen("job/ship").headline.starts_with("0.0% done, about 2s left, finishing at 09:00:")
  })
}

test "a planned branch's guess is still called rough" with scenarios {
  with_daemon(() => {
    play("report job/ship; 1.6s; finish job/ship; forget job; plan job/ship; plan job/test")
    expect screen("job").headline == "0.0% done, very roughly 4s left once it starts."
  })
}

// The files in the daemon's folder that hold just these bytes.
fn files_holding(contents: [u8]) -> List<Text> {
  paths = io.list_names("run").filter(name => name != "socket").map(name => "run/{name}")
  paths.filter(path => read_file_bytes(path) is some(found) and found == contents)
}

fn is_named_by(daemon: HostProcess, path: Str) -> Bool { daemon.stderr().words().has(path) }

test "a user's own file named history is moved aside, each time to a new name" with scenarios {
  with_machine(() => {
    write_file("run/history", "my own notes\n")
    var daemon = start_daemon()
    expect files_holding("my own notes\n") is [first] and is_named_by(daemon, first)
    expect daemon.stderr().lines().size == 1

    play("report a; 1s; finish a")
    daemon = restart(daemon)
    expect daemon.stderr() == "" and learned() == [("a", 1s, 1)]

    stop_cleanly(daemon)
    write_file("run/history", "more notes\n")
    daemon = start_daemon()
    expect files_holding("more notes\n") is [second] and is_named_by(daemon, second)
    expect files_holding("my own notes\n").size == 1
  })
}

const history_start = "progress-board history 1\n"

type Offset = Int where 0 <= it < 25  // a place in `history_start`

// Most of these are as like the daemon's own file as they can be.
type Notes = bytes(List<u8>) | cut_at(Offset) | changed_at(Offset) | same_size | quoting_history

fn Notes.contents(self, saved: [u8]) -> List<u8> {
  match self {
    :bytes(bytes) => bytes
    :cut_at(at) => copy history_start.bytes[..at]
    :changed_at(at) => concat([history_start[..at], "#", saved[min(at + 1, saved.size)..]])
    :same_size => List.filled(saved.size, u8('x'))
    :quoting_history => concat(["A copy:\n", saved])
  }
}

type FolderStep = write(Notes) | run_task | clear_task | stop_and_start | kill_and_start

test "whenever a user writes a file named history, the daemon never destroys it" (
  steps: List<FolderStep>,
) with scenarios {
  set_time_limit(120s)
  with_machine(() => {
    var daemon = start_daemon(), users_files = List<List<u8>>()
    for step in steps.first_items(8) + [:run_task, :stop_and_start] {
      match step {
        :write(notes) => {
          replaced = read_file_bytes("run/history") else []
          if users_files.find(replaced) is some(at) { _ = users_files.remove(at) }
          contents = notes.contents(replaced)
          write_file("run/history", contents)
          if not (contents.is_empty() or contents.starts_with(history_start)) {
            users_files.push(contents)
          }
        }
        :run_task => play("forget a; report a; finish a; 1s")
        :clear_task => play("history a --clear; 1s")
        :stop_and_start => daemon = restart(daemon)
        :kill_and_start => {
          daemon.signal(:kill)
          daemon = start_daemon()
        }
      }

      for contents in users_files {
        expect files_holding(contents).size == users_files.count(other => other == contents)
      }
    }

    // None of that kept it from saving.
    expect daemon.stderr() == "" and learned_tasks() == ["a"]
  })
}

test "a user's file outlasts any fault or crash as the daemon starts" with scenarios {
  with_machine(() => {
    write_file("run/history", "my own notes\n")
    simulate(() => {
      daemon = start_daemon()
      daemon.signal(:term)
      _ = daemon.wait_for_exit(1m)
    })

    expect files_holding("my own notes\n").size == 1
  })
}

test "a user's file that can't be moved is left alone, and nothing is saved" with scenarios {
  with_machine(() => {
    write_file("run/history", "my own notes\n")
    main_host().edit_disk(disk => disk.denied = ["run/history.moved.1"])
    daemon = start_daemon()
    play("report a; 1s; finish a; 20s")
    expect learned() == [("a", 1s, 1)]
    stop_cleanly(daemon)
    expect daemon.stderr().lines() is [warning] and warning.contains("history can't be saved")
    expect files_holding("my own notes\n") == ["run/history"]
  })
}

test "only a file that doesn't begin as a history is moved, and its whole lines are still read"
    with scenarios {
  with_machine(() => {
    var daemon = start_daemon()
    play("report a; 1s; finish a; 1s")
    saved = read_file("run/history") else panic("nothing was saved")
    (damaged, copies) = each(("", 0), (saved + "junk", 0), ("#" + saved, 1))
    write_file("run/history", damaged)
    daemon = restart(daemon)
    expect files_holding(damaged).count(path => path != "run/history.lock") == copies
    expect daemon.stderr().count("damaged") == 1 - copies
    expect learned().size == if damaged.is_empty() { 0 } else { 1 }
  })
}
