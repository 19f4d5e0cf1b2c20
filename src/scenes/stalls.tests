// When a silence is a stall, and when a branch is only waiting its turn.
import server/scenarios { run_command }
import ../main { machine_with_script, play, screen, states, tree, with_daemon }

with Machine = machine_with_script()

// Runs `scene` once ci/test has counted half of its units, between ci/env's two steps.
fn with_half_a_test(reported: [Str], scene: fn()) {
  with_daemon(stall_after: 2s, () => {
    for task in reported { play("report {task}") }
    play("plan ci/env/teardown; finish ci/env/setup; report ci/test --total 20")
    for done in 1..=10 { play("0.4s; report ci/test --done {done}") }
    scene()
  })
}

test "the daemon is told how long a silence makes a stall" with scenarios {
  with_daemon(stall_after: 5m, () => {
    play("report a; 240s")
    expect tree("a").state == :running
    play("60s")
    expect tree("a").state == :stalled
  })
}

test "a branch that waits its turn is only stalled once the job hangs between steps"
    with scenarios {
  with_half_a_test(["ci"], () => {
    expect states(["ci", "ci/env", "ci/test"]) == "running waiting running"
    expect tree("ci").millionths == 500_000 and tree("ci/env").millionths == 500_000
    expect screen("").holdup.starts_with("Held up by ci/test:")
    expect not screen("").headline.contains("if the stall ends now")
    expect screen("ci/env").holdup == "Held up by ci/env/teardown: not started."
    expect screen("").rows[1].ends_with(" waiting")
    expect run_command("status --json ci/env").stdout.contains(`"state":"waiting"`)

    play("3s")
    expect states(["ci", "ci/env", "ci/test"]) == "stalled waiting stalled"
    expect screen("").holdup.starts_with("Held up by ci/test: stalled")

    play("finish ci/test")
    expect states(["ci", "ci/env"]) == "running waiting" and tree("ci").millionths == 750_000

    play("3s")
    expect states(["ci", "ci/env"]) == "stalled stalled"
    expect tree("ci").children[0].state == :stalled
    expect screen(each("", "ci/env")).holdup.starts_with("Held up by ci/env/teardown: stalled")
  })
}

test "a branch that has reported is watched between its steps" with scenarios {
  with_half_a_test(["ci", "ci/env"], () => {
    expect states(["ci", "ci/env"]) == "running stalled"
    expect screen("").holdup.starts_with("Held up by ci/env: stalled")
  })
}
