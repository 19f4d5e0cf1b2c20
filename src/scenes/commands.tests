// What the commands pass on to the daemon, and what they print and exit with.
import tasks
import server/scenarios { CommandResult, run_command }
import ../main {
  from_script, learned, machine_with_script, play, run_ok, start_daemon, stop_cleanly, tree,
  with_daemon, with_machine,
}

with Machine = machine_with_script()

test "a parent comes from the option, or else from the environment" with scenarios {
  with_daemon(() => {
    run_ok("BOARD_PARENT=release report build --total 4 --done 1")
    run_ok("BOARD_PARENT=other finish test --parent release")
    expect tree("release").millionths == 625_000
    expect tree("").children.size == 1
  })
}

test "BOARD_PARENT is the parent of a named task, and doesn't narrow the whole board"
    with scenarios {
  with_machine(settings: ["BOARD_DIR=run", "BOARD_PARENT=a"], () => {
    _ = start_daemon()
    play("report x; finish x; report y --parent ''; finish y --parent ''")
    expect tree("").children.map(child => child.name) == ["a", "y"]
    expect tree("").children[0].children.map(child => child.name) == ["x"]
    expect learned() == [("a/x", 0s, 1), ("y", 0s, 1)]
    expect tree("x").name == "a/x"
    expect run_command("status y")
      == CommandResult { exit_code: 1, stderr: "board: there's no task a/y\n" }
  })
}

test "each command passes on its stage, its weight and its parent" with scenarios {
  with_daemon(() => {
    play("plan b --parent a --weight 3")
    run_ok("finish a/c")
    expect tree("a/b").state == :planned and tree("a").millionths == 250_000
    run_ok("forget c --parent a")
    expect tree("a").children.map(child => child.name) == ["b"]
  })
}

test "a status shows just the branch that was asked for" with scenarios {
  with_daemon(() => {
    run_ok("finish a/b")
    run_ok("plan a/c")
    expect run_command("status b --parent a").stdout
      == "100.0% done, all complete.\n\na/b  [####################]  100.0%    complete\n"
  })
}

test "a task is run again by forgetting it, and a script that doesn't is warned" with scenarios {
  with_daemon(() => {
    play("forget a; report a --done 9")
    expect run_command("forget a").exit_code == 1
    run_ok("finish a")
    run_ok("finish a")
    again = run_command(from_script("report a --done 1"))
    expect again.exit_code == 0 and again.stderr.contains("already finished")

    play("forget a; report a --done 1")
    expect tree("a").state == :running and tree("a").done == 1
  })
}

test "each kind of failure has its exit code" with scenarios {
  with_machine(() => {
    expect run_command("status").exit_code == 3
    expect run_command("report a --weight 0").exit_code == 2
    _ = start_daemon()
    expect run_command("status a")
      == CommandResult { exit_code: 1, stderr: "board: there's no task a\n" }
  })
}

test "a bad command line exits with 2, and reports nothing" with scenarios {
  with_daemon(() => {
    for arguments in [
      "serve --stall-after 0s",
      "report t --pid 0",
      "report t --total -1",
      "report t --done 1.5",
      "forget",
    ] {
      expect run_command(arguments).exit_code == 2
    }

    expect run_command("status") == CommandResult { stdout: "No tasks.\n" }
  })
}

test "a second daemon refuses to start, until the first has gone" with scenarios {
  with_machine(() => {
    first = start_daemon()
    expect run_command("serve")
      == CommandResult { exit_code: 1, stderr: "board: another daemon is already serving run\n" }
    run_ok("plan a")

    first.signal(:kill)
    second = start_daemon()
    run_ok("plan a")
    stop_cleanly(second)
  })
}

test "clients that report at once, some twice, are each counted once" with scenarios {
  with_daemon(() => {
    _ = tasks.map_index(24, n => run_ok("report all/t{n % 3} --total 8 --done {n % 12 / 3 + 1}"))
    expect tree("all").children.map(child => child.done) == [4, 4, 4]
  })
}

test "clients that forget while others report never remove live work" with scenarios {
  with_daemon(() => {
    run_ok("finish all/old")
    _ = tasks.map_index(24, n => match n % 3 {
      0 => play("report all/t{n} --done 1")
      1 => run_ok("forget all/old")
      else => _ = run_command("forget all")  // It's only refused if it comes after a report.
    })

    expect tree("all").children.map(child => child.done) == [1; 8]
  })
}
