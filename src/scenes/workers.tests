// Tasks that run several of their children at once.
import net
import tasks
import server/scenarios { run_command }
import ../main {
  machine_with_script, play, read_replies, screen, states, tenths, times_left, tree, with_daemon,
}

with Machine = machine_with_script()

fn shows_workers(task: Str) -> Bool {
  run_command("status --json {task}").stdout.contains("workers")
}

// Runs a command on each shard of job/test up to `last`, all at once.
fn play_shards(verb: Str, last: Int) {
  _ = tasks.map_index(last, n => play("{verb} job/test/{n + 1}"))
}

// Eight shards usually take 2 seconds each, and job/ship takes 1.
fn with_learned_shards(scene: fn()) {
  with_daemon(() => {
    play_shards("report", 8)
    play("report job/ship; 1s; finish job/ship; 1s")
    play_shards("finish", 8)
    play("forget job")
    scene()
  })
}

test "a number of workers is a whole number, and at least 1" with scenarios {
  with_daemon(() => {
    for bad in ["0", "-1", "1.5"] { expect run_command("plan z --workers {bad}").exit_code == 2 }
    daemon = net.connect_at("run/socket")
    daemon.add(`{"type":"plan","task":"z","workers":0}` + "\n")
    expect read_replies(daemon, 1) is [:refused(_)]
    expect run_command("status").stdout == "No tasks.\n"

    daemon.add(`{"type":"plan","task":"z","workers":2}` + "\n")
    expect read_replies(daemon, 1) is [:ok]
    expect run_command("status --json z").stdout.contains(`"workers":2`)
  })
}

test "any command gives its own task workers, which only the JSON shows, until it's forgotten"
    with scenarios {
  with_daemon(() => {
    verb = each("plan", "report", "finish")
    play("report a/b/c; {verb} a/b")
    rows = run_command("status").stdout
    play("{verb} a/b --workers 2")
    expect tree("a/b").workers == 2 and tree("a").workers is none and not shows_workers("a/b/c")
    expect run_command("status").stdout == rows

    play("finish a/b/c; finish a/b; forget a; report a/b")
    expect not shows_workers("")
  })
}

test "clients that give workers at once leave the largest number" with scenarios {
  with_daemon(() => {
    _ = tasks.map_index(24, n => play("{["plan", "report"][n % 2]} a --workers {1 + n % 7}"))
    expect tree("a").workers == 7
  })
}

test "shards share their parent's workers, whether they're planned or under way" with scenarios {
  with_learned_shards(() => {
    play_shards("plan", 8)
    expect times_left(["job/test"]) == [16s] and not shows_workers("job/test")
    play("plan job/test --workers 4")
    expect times_left(["job/test"]) == [4s] and tree("job/test").workers == 4
    expect states(["job/test"]) == "planned" and tree("job/test").millionths == 0
    for n in 1..=8 { expect times_left(["job/test/{n}"]) == [2s] }
    play("plan job/ship")
    expect times_left(["job"]) == [5s] and tree("job").workers is none

    play("report job/test")
    play_shards("report", 4)
    play("1s")
    expect times_left(["job/test", "job"]) == [3s, 4s]
    expect [1, 2, 3, 4].any(n => screen("").holdup.starts_with("Held up by job/test/{n}:"))
  })
}

test "the estimate goes by the largest number of workers, until it's forgotten" with scenarios {
  with_learned_shards(() => {
    play_shards("plan", 6)
    for option in [" --workers 3", " --workers 2", ""] {
      play("plan job/test{option}")
      expect tree("job/test").workers == 3 and times_left(["job/test"]) == [4s]
    }

    play("plan job/test --workers 4")
    expect times_left(["job/test"]) == [3s]
    play("forget job")
    play_shards("plan", 6)
    expect times_left(["job/test"]) == [12s] and not shows_workers("")
  })
}

test "children that are guessed share the workers too, and make the estimate rough" with scenarios {
  with_daemon(() => {
    play("report t --workers 2; plan t/a; plan t/b; plan t/c; plan t/d; plan t/e; report t/a")
    expect tree("t").estimate is none
    play("1s; finish t/a")
    expect tree("t").millionths == 200_000
    expect tree("t").estimate is some(estimate)
      and estimate.is_rough
      and tenths(estimate.left) == 2s
  })
}

test "a parent with workers still takes its usual time if that's longer" with scenarios {
  with_daemon(() => {
    play("report t; report t/1; report t/2; report t/3; report t/4; 1s")
    play("finish t/1; finish t/2; finish t/3; finish t/4; 4s; finish t; forget t")
    play("plan t --workers 2; plan t/1; plan t/2; plan t/3; plan t/4")
    expect times_left(["t"]) == [5s]
  })
}

test "workers don't shorten a task that has no children" with scenarios {
  with_daemon(() => {
    play("report copy --total 10 --workers 4")
    for done in 1..=5 { play("0.3s; report copy --done {done}") }
    expect times_left(["copy"]) == [1.5s]
  })
}
