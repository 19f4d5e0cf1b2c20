// How runs are learned, and what a usual time does for the next run.
import tasks
import unix { ProcessInfo }
import server/scenarios { CommandResult, run_command }
import ../main {
  from_script, job_end, job_start, learned, machine_with_script, play, run_job, run_ok, screen,
  script, script_pid, states, times_left, tree, with_daemon,
}

with Machine = machine_with_script()

test "a run lasts from the first report to the first finish, and outlasts its task" with scenarios {
  with_daemon(stall_after: 1s, () => {
    expect run_command("history") == CommandResult { stdout: "No history.\n" }
    play("report g/a; 1s; report g/a; 1s; finish g/a; 1s; finish g/a; finish g/b")
    expect run_command(from_script("report g/b")).exit_code == 0
    play("finish g/b; forget g")
    expect learned() == [("g/a", 2s, 1)]
    expect run_command("history").stdout == "g/a  usually 2s  1 run\n"
  })
}

test "the usual time follows the last five runs" with scenarios {
  with_daemon(stall_after: 1s, () => {
    var seen = List<(Text, Duration, Int)>()
    for took in ["1.8s", "0.2s", "0.6s", "1.2s", "2.4s", "0.2s"] {
      play("report a; {took}; finish a; forget a")
      seen.append(learned())
    }

    expect seen.map(((_, usual, runs)) => (usual, runs))
      == [(1.8s, 1), (1.8s, 2), (0.6s, 3), (1.2s, 4), (1.2s, 5), (0.6s, 5)]
  })
}

test "history is listed and cleared by branch, and never cleared whole" with scenarios {
  with_daemon(() => {
    play("report a/b; report a/c; 1s; finish a/b; finish a/c")
    expect learned("b --parent a") == [("a/b", 1s, 1)]
    expect run_command("history z") == CommandResult { stdout: "No history.\n" }
    expect run_command(each("", "BOARD_PARENT=a ") + "history --clear").exit_code == 2
    run_ok("BOARD_PARENT=a history b --clear")
    expect learned() == [("a/c", 1s, 1)] and tree("a/b").state == :complete
  })
}

test "clients that finish the same tasks at once teach each run once" with scenarios {
  with_daemon(() => {
    play("report t0; report t1; 1s")
    _ = tasks.map_index(24, n => run_ok("finish t{n % 2}"))
    expect learned().map(((task, _, runs)) => (task, runs)) == [("t0", 1), ("t1", 1)]
  })
}

test "a second run has estimates from the start, and its quiet steps don't stall" with scenarios {
  with_daemon(stall_after: 1s, () => {
    play("{job_start}; 3s")
    expect states(["job/build"]) == "stalled"
    expect not run_command("status --json").stdout.contains("usual")
    play("1s; {job_end}; {job_start}; 1s")
    expect tree("job").millionths == 0 and states(["job/ship"]) == "planned"
    expect times_left(["job", "job/build", "job/ship"]) == [5s, 3s, 2s]
    expect screen("job/build").rows[0].ends_with(" (usually 4s)")
    printed = run_command("status --json job/build").stdout
    expect printed.contains(`"usual_seconds":4`) and not printed.contains("overdue")

    play("2s")
    expect states(["job", "job/build", "job/ship"]) == "running running planned"
    expect screen("").holdup.starts_with("Held up by job/build: it will finish last")
  })
}

test "a parent's usual time covers steps that weren't planned" with scenarios {
  with_daemon(stall_after: 1s, () => {
    run_job()
    play("forget job; report job; report job/build; 1s")
    expect tree("job").children.size == 1 and times_left(["job", "job/build"]) == [5s, 3s]
  })
}

test "a step that hangs is overdue, and then stalled" with scenarios {
  with_daemon(stall_after: 1s, () => {
    run_job()
    play("{job_start}; 5s")
    expect states(["job/build"]) == "running" and times_left(["job", "job/build"]) == [2s, 0s]
    expect screen("job/build").rows[0].ends_with(" (overdue, usually 4s)")
    expect run_command("status --json job/build").stdout.contains(`"overdue":true`)

    play("4s")
    expect states(["job", "job/build"]) == "stalled stalled"
    expect times_left(["job", "job/build"]) == [none, none]
    expect screen("").holdup.starts_with("Held up by job/build: stalled")
  })
}

test "a run that's killed has no estimate, and isn't learned" with scenarios {
  with_daemon(stall_after: 1s, () => {
    run_job()
    play("{job_start}; 1s")
    _ = Machine.processes.swap_remove(script_pid)
    expect states(["job", "job/build", "job/ship"]) == "abandoned abandoned abandoned"
    expect times_left(["", "job", "job/build", "job/ship"]) == [none, none, none, none]

    Machine.processes[78] = ProcessInfo { ..script, start_time: 2 }
    run_ok("finish job/build --pid 78")
    expect learned("job/build") == [("job/build", 4s, 1)]
  })
}

test "a task that counts goes by its pace once it has one, and still stalls" with scenarios {
  with_daemon(stall_after: 1s, () => {
    play("report copy; 4s; finish copy; forget copy; report copy --total 10")
    expect times_left(["copy"]) == [4s]
    for done in 1..=5 { play("0.3s; report copy --done {done}") }
    expect times_left(["copy"]) == [1.5s]
    play("1.5s")
    expect states(["copy"]) == "stalled"
  })
}

test "clearing takes a usual time from a running task at once, and its run is still learned"
    with scenarios {
  with_daemon(stall_after: 1s, () => {
    run_job()
    play("{job_start}; 3s; history job/build --clear")
    expect states(["job/build"]) == "stalled" and tree("job/build").usual is none
    play("finish job/build")
    expect learned("job/build") == [("job/build", 3s, 1)]
  })
}
