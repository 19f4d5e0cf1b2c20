#!/usr/bin/env python3
"""Reports from real subshells, under sh and bash, and checks which process then holds the task."""
import contextlib
import json
import os
import shutil
import signal
import subprocess
import time

PROGRAM = os.environ["PROGRAM"]
os.environ["BOARD_DIR"] = "run"
os.environ.pop("BOARD_PARENT", None)

# `pause` prints the ID of the shell or subshell that calls it, and waits until it's resumed.
PRELUDE = """
exec 3<&0
board() { "$PROGRAM" "$@"; }
pause() { read pid _ < /proc/self/stat; echo $pid; read _ <&3; }
"""


def board(*arguments):
    return subprocess.run([PROGRAM, *arguments], capture_output=True, text=True)


def eventually(condition, seconds=20):
    deadline = time.monotonic() + seconds
    while not condition():
        assert time.monotonic() < deadline
        time.sleep(0.01)


def has_died(pid):
    try:
        with open(f"/proc/{pid}/stat") as stat:
            return stat.read().rpartition(")")[2].split()[0] == "Z"
    except (FileNotFoundError, ProcessLookupError):
        return True


def kill(pid):
    os.kill(pid, signal.SIGKILL)
    eventually(lambda: has_died(pid))


def expect(task, state, done, pid):
    tree = json.loads(board("status", task, "--json").stdout)["tree"]
    assert (tree["state"], tree["done"], tree.get("pid")) == (state, done, pid), (shell, pid, tree)


class Script:
    """Runs some lines on a board of their own."""

    def __init__(self, lines):
        self.lines = lines

    def __enter__(self):
        self.daemon = subprocess.Popen([PROGRAM, "serve", "--stall-after", "1h"])
        eventually(lambda: board("status").returncode == 0)
        self.process = subprocess.Popen(
            [shell, "-c", PRELUDE + self.lines],
            stdin=subprocess.PIPE,
            stdout=subprocess.PIPE,
            bufsize=0,
            start_new_session=True,
        )
        self.pid = self.process.pid
        return self

    def __exit__(self, *_):
        with contextlib.suppress(ProcessLookupError):
            os.killpg(self.pid, signal.SIGKILL)
        self.process.communicate()
        self.daemon.terminate()
        self.daemon.wait(20)
        shutil.rmtree("run")

    def paused(self):
        return int(self.process.stdout.readline())

    def resume(self):
        self.process.stdin.write(b"\n")
        return self.paused()


def a_piped_loop_counts_for_its_script():
    with Script("""
        board report copy --total 10
        seq 3 | while read n; do board report copy --done $n; done
        pause
    """) as script:
        script.paused()
        expect("copy", "running", 3, script.pid)
        assert "30.0%  3/10" in board("status").stdout
        assert board("forget", "copy").returncode == 1
        kill(script.pid)
        expect("copy", "abandoned", 3, script.pid)


def a_nested_subshell_does_too_but_a_separate_script_takes_over():
    with Script("""
        board report copy --total 10
        ( ( board report copy --done 4; : ); : )
        pause
        sh -c '"$PROGRAM" report copy --done 5; echo $$; kill -9 $$'
        pause
    """) as script:
        script.paused()
        expect("copy", "running", 4, script.pid)
        worker = script.resume()
        script.paused()
        expect("copy", "abandoned", 5, worker)


def a_subshell_that_reports_first_holds_the_task():
    with Script("""
        board plan mac
        ( board report mac; pause ) &
        sleep 600
    """) as script:
        subshell = script.paused()
        kill(subshell)
        expect("mac", "abandoned", 0, subshell)


def a_subshell_that_outlives_the_holder_takes_over():
    with Script("""
        board report copy --total 10
        ( pause; board report copy --done 1; pause ) &
    """) as script:
        subshell = script.paused()
        script.process.wait()
        expect("copy", "abandoned", 0, script.pid)
        script.resume()
        expect("copy", "running", 1, subshell)


def subshells_that_report_at_once_can_all_be_killed():
    with Script("""
        board report copy
        for n in 1 2 3 4 5 6 7 8; do ( board report copy --done $n; pause ) & done
        sleep 600
    """) as script:
        for subshell in [script.paused() for _ in range(8)]:
            kill(subshell)
        expect("copy", "running", 8, script.pid)


def a_subshell_is_known_after_the_one_that_made_it_has_ended():
    with Script("""
        board report copy
        ( ( pause; board report copy --done 1; pause ) & )
        echo $$
        sleep 600
    """) as script:
        script.paused(), script.paused()  # The outer subshell has ended, and the inner is waiting.
        kill(script.resume())
        expect("copy", "running", 1, script.pid)


def a_subshell_is_known_after_its_holder_has_run_another_program():
    with Script("""
        board report copy
        ( pause; board report copy --done 1; pause ) &
        exec sh -c 'echo $$; sleep 600'
    """) as script:
        script.paused(), script.paused()
        kill(script.resume())
        expect("copy", "running", 1, script.pid)


def a_wrapper_or_another_scripts_subshell_takes_over():
    for line in [
        'timeout 60 "$PROGRAM" report copy --done 1',
        'echo 1 | xargs "$PROGRAM" report copy --done',
        f"""{shell} -c '( "$PROGRAM" report copy --done 1; : ); :'""",
        "( read pid _ < /proc/self/stat; board report copy --done 1 --pid $pid; : )",
    ]:
        with Script(f"board report copy; {line}; pause") as script:
            script.paused()
            assert "ABANDONED" in board("status").stdout, (shell, line)


def a_piped_loop_plans_for_the_script_that_holds_the_job():
    for branch in ["job", "job/test"]:
        with Script(f"""
            board report job
            seq 2 | while read n; do board plan {branch}/$n; done
            pause
        """) as script:
            script.paused()
            expect("job", "running", 0, script.pid)
            for n in [1, 2]:
                expect(f"{branch}/{n}", "planned", 0, script.pid)
            kill(script.pid)
            for n in [1, 2]:
                expect(f"{branch}/{n}", "abandoned", 0, script.pid)


def any_other_plan_or_a_first_report_speaks_for_itself():
    for line in [
        "seq 2 | while read n; do board plan job/$n; done",
        """board report job; sh -c '"$PROGRAM" plan job/1; :'""",
        "board report job; board plan job/1; (board report job/1; :)",
    ]:
        with Script(f"{line}; pause") as script:
            script.paused()
            assert "ABANDONED" in board("status", "job/1").stdout, (shell, line)


def a_background_step_keeps_its_task_when_it_counts_through_a_substitution():
    # The pause lets `seq` end, which leaves its loop with no parent.
    loop = ">(while read n; do sleep 0.1; board report copy --done $n; done; echo $BASHPID >&4)"
    for line in [f"(seq 3; sleep 1) | tee {loop} >/dev/null", f"seq 3 > {loop}"]:
        for is_killed in [False, True]:
            with Script(f"""
                exec 4>&1
                step() {{ board report copy --total 3; pause; {line}; pause; board finish copy; pause; }}
                step &
                wait
            """) as script:
                step = script.paused()
                [counter] = {script.resume(), script.paused()} - {step}
                eventually(lambda: has_died(counter))
                expect("copy", "running", 3, step)
                if is_killed:
                    kill(step)
                    expect("copy", "abandoned", 3, step)
                    assert board("finish", "copy").returncode == 0
                else:
                    script.resume()
                runs = [each["runs"] for each in json.loads(board("history", "--json").stdout)["tasks"]]
                assert runs == ([] if is_killed else [1]), (line, runs)


def a_subshell_takes_over_from_its_sibling():
    with Script("""
        ( board report s --total 3; sleep 600; : ) &
        until board status s >/dev/null 2>&1; do sleep 0.1; done
        ( board report s --done 1; pause ) &
        wait
    """) as script:
        second = script.paused()
        kill(second)
        expect("s", "abandoned", 1, second)


for shell in ["sh", "bash"]:
    a_piped_loop_counts_for_its_script()
    a_nested_subshell_does_too_but_a_separate_script_takes_over()
    a_subshell_that_reports_first_holds_the_task()
    a_subshell_that_outlives_the_holder_takes_over()
    subshells_that_report_at_once_can_all_be_killed()
    a_subshell_is_known_after_the_one_that_made_it_has_ended()
    a_subshell_is_known_after_its_holder_has_run_another_program()
    a_wrapper_or_another_scripts_subshell_takes_over()
    any_other_plan_or_a_first_report_speaks_for_itself()
    a_piped_loop_plans_for_the_script_that_holds_the_job()
    a_subshell_takes_over_from_its_sibling()

shell = "bash"
a_background_step_keeps_its_task_when_it_counts_through_a_substitution()
