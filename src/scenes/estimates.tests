// Late totals, and how the headline words an estimate.
import server/scenarios
import ../main { learned, machine_with_script, play, run_ok, screen, times_left, with_daemon }

with Machine = machine_with_script()

fn count_copy(first: Int, last: Int, options: Str) {
  for done in first..=last { play("0.2s; report copy --done {done}{options}") }
}

test "a scan before a late total is part of the run, but not of the pace" with scenarios {
  with_daemon(() => {
    play("report copy; 3s; report copy --total 20")
    count_copy(1, 10, " --total 20")
    expect times_left(["copy"]) == [2s]
    count_copy(11, 20, " --total 20")
    play("finish copy")
    expect learned() == [("copy", 7s, 1)]
  })
}

test "setup after the total was given is part of the pace" with scenarios {
  with_daemon(() => {
    play("report copy --total 20; 3s; report copy --total 20")
    count_copy(1, 10, " --total 20")
    expect times_left(["copy"]) == [5s]
  })
}

test "a task that's already counting keeps its pace when its total comes" with scenarios {
  with_daemon(() => {
    play("report copy")
    count_copy(1, 10, "")
    play("report copy --total 20")
    expect times_left(["copy"]) == [2s]
  })
}

test "a step is only given a finishing time once it has started" with scenarios {
  with_daemon(() => {
    play("report job/ship; 1.6s; finish job/ship; forget job; plan job/ship")
    unstarted = "0.0% done, about 2s left once it starts."
    for task in ["", "job", "job/ship"] { expect screen(task).headline == unstarted }

    run_ok("report job/build --pid 78")  // There's no such process.
    expect screen("job").headline == "0.0% done, and can't finish."
      and screen("job/ship").headline == unstarted
    expect screen("job/ship").rows[0].ends_with(" planned (usually 2s)")

    play("report job/ship")
    expect screen("job/ship").headline.starts_with("0.0% done, about 2s left, finishing at 09:00:")
  })
}

test "a planned branch's guess is still called rough" with scenarios {
  with_daemon(() => {
    play("report job/ship; 1.6s; finish job/ship; forget job; plan job/ship; plan job/test")
    expect screen("job").headline == "0.0% done, very roughly 4s left once it starts."
  })
}
