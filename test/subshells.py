#!/usr/bin/env python3
"""Reports from real subshells, under sh and bash, and checks which process then holds the task."""
import contextlib
import os
import signal
import subprocess

from helpers import board, empty_folder, eventually, has_died, learned, serving, tree

# `pause` prints the ID of the shell or subshell that calls it, and waits until it's resumed.
PRELUDE = """
exec 3<&0
board() { "$PROGRAM" "$@"; }
pause() { read pid _ < /proc/self/stat; echo $pid; read _ <&3; }
"""


def kill(pid):
    os.kill(pid, signal.SIGKILL)
    eventually(lambda: has_died(pid))


class Script:
    def __init__(self, shell, lines):
        self.shell = shell
        self.process = subprocess.Popen(
            [shell, "-c", PRELUDE + lines],
            stdin=subprocess.PIPE,
            stdout=subprocess.PIPE,
            bufsize=0,
            start_new_session=True,
        )
        self.pid = self.process.pid

    def paused(self):
        return int(self.process.stdout.readline())

    def resume(self):
        self.process.stdin.write(b"\n")
        return self.paused()

    def expect(self, task, state, done, pid):
        shown = tree(task)
        found = (shown["state"], shown["done"], shown.get("pid"))
        assert found == (state, done, pid), (self.shell, pid, shown)


@contextlib.contextmanager
def running(shell, lines):
    """Runs some lines on a board of their own."""
    with empty_folder(), serving("--stall-after", "1h"):
        script = Script(shell, lines)
        try:
            yield script
        finally:
            with contextlib.suppress(ProcessLookupError):
                os.killpg(script.pid, signal.SIGKILL)
            script.process.communicate()


def a_piped_loop_counts_for_its_script(shell):
    with running(shell, """
        board report copy --total 10
        seq 3 | while read n; do board report copy --done $n; done
        pause
    """) as script:
        script.paused()
        script.expect("copy", "running", 3, script.pid)
        assert "30.0%  3/10" in board("status").stdout
        assert board("forget", "copy", check=False).returncode == 1
        kill(script.pid)
        script.expect("copy", "abandoned", 3, script.pid)


def a_nested_subshell_does_too_but_a_separate_script_takes_over(shell):
    with running(shell, """
        board report copy --total 10
        ( ( board report copy --done 4; : ); : )
        pause
        sh -c '"$PROGRAM" report copy --done 5; echo $$; kill -9 $$'
        pause
    """) as script:
        script.paused()
        script.expect("copy", "running", 4, script.pid)
        worker = script.resume()
        script.paused()
        script.expect("copy", "abandoned", 5, worker)


def a_subshell_that_reports_first_holds_the_task(shell):
    with running(shell, """
        board plan mac
        ( board report mac; pause ) &
        sleep 600
    """) as script:
        subshell = script.paused()
        kill(subshell)
        script.expect("mac", "abandoned", 0, subshell)


def a_subshell_that_outlives_the_holder_takes_over(shell):
    with running(shell, """
        board report copy --total 10
        ( pause; board report copy --done 1; pause ) &
    """) as script:
        subshell = script.paused()
        script.process.wait()
        script.expect("copy", "abandoned", 0, script.pid)
        script.resume()
        script.expect("copy", "running", 1, subshell)


def subshells_that_report_at_once_can_all_be_killed(shell):
    with running(shell, """
        board report copy
        for n in 1 2 3 4 5 6 7 8; do ( board report copy --done $n; pause ) & done
        sleep 600
    """) as script:
        for subshell in [script.paused() for _ in range(8)]:
            kill(subshell)
        script.expect("copy", "running", 8, script.pid)


def a_subshell_is_known_after_the_one_that_made_it_has_ended(shell):
    with running(shell, """
        board report copy
        ( ( pause; board report copy --done 1; pause ) & )
        echo $$
        sleep 600
    """) as script:
        script.paused(), script.paused()  # The outer subshell has ended, and the inner is waiting.
        kill(script.resume())
        script.expect("copy", "running", 1, script.pid)


def a_subshell_is_known_after_its_holder_has_run_another_program(shell):
    with running(shell, """
        board report copy
        ( pause; board report copy --done 1; pause ) &
        exec sh -c 'echo $$; sleep 600'
    """) as script:
        script.paused(), script.paused()
        kill(script.resume())
        script.expect("copy", "running", 1, script.pid)


def a_wrapper_or_another_scripts_subshell_takes_over(shell):
    for line in [
        'timeout 60 "$PROGRAM" report copy --done 1',
        'echo 1 | xargs "$PROGRAM" report copy --done',
        f"""{shell} -c '( "$PROGRAM" report copy --done 1; : ); :'""",
        "( read pid _ < /proc/self/stat; board report copy --done 1 --pid $pid; : )",
    ]:
        with running(shell, f"board report copy; {line}; pause") as script:
            script.paused()
            assert "ABANDONED" in board("status").stdout, (shell, line)


def a_piped_loop_plans_for_the_script_that_holds_the_job(shell):
    for branch in ["job", "job/test"]:
        with running(shell, f"""
            board report job
            seq 2 | while read n; do board plan {branch}/$n; done
            pause
        """) as script:
            script.paused()
            script.expect("job", "running", 0, script.pid)
            for n in [1, 2]:
                script.expect(f"{branch}/{n}", "planned", 0, script.pid)
            kill(script.pid)
            for n in [1, 2]:
                script.expect(f"{branch}/{n}", "abandoned", 0, script.pid)


def any_other_plan_or_a_first_report_speaks_for_itself(shell):
    for line in [
        "seq 2 | while read n; do board plan job/$n; done",
        """board report job; sh -c '"$PROGRAM" plan job/1; :'""",
        "board report job; board plan job/1; (board report job/1; :)",
    ]:
        with running(shell, f"{line}; pause") as script:
            script.paused()
            assert "ABANDONED" in board("status", "job/1").stdout, (shell, line)


def a_background_step_keeps_its_task_when_it_counts_through_a_substitution():
    # The pause lets `seq` end, which leaves its loop with no parent.
    loop = ">(while read n; do sleep 0.1; board report copy --done $n; done; echo $BASHPID >&4)"
    for line in [f"(seq 3; sleep 1) | tee {loop} >/dev/null", f"seq 3 > {loop}"]:
        for is_killed in [False, True]:
            with running("bash", f"""
                exec 4>&1
                step() {{ board report copy --total 3; pause; {line}; pause; board finish copy; pause; }}
                step &
                wait
            """) as script:
                step = script.paused()
                [counter] = {script.resume(), script.paused()} - {step}
                eventually(lambda: has_died(counter))
                script.expect("copy", "running", 3, step)
                if is_killed:
                    kill(step)
                    script.expect("copy", "abandoned", 3, step)
                    board("finish", "copy")
                else:
                    script.resume()
                assert learned() == ({} if is_killed else {"copy": 1}), line


def a_subshell_takes_over_from_its_sibling(shell):
    with running(shell, """
        ( board report s --total 3; sleep 600; : ) &
        until board status s >/dev/null 2>&1; do sleep 0.1; done
        ( board report s --done 1; pause ) &
        wait
    """) as script:
        second = script.paused()
        kill(second)
        script.expect("s", "abandoned", 1, second)


for test in [
    a_piped_loop_counts_for_its_script,
    a_nested_subshell_does_too_but_a_separate_script_takes_over,
    a_subshell_that_reports_first_holds_the_task,
    a_subshell_that_outlives_the_holder_takes_over,
    subshells_that_report_at_once_can_all_be_killed,
    a_subshell_is_known_after_the_one_that_made_it_has_ended,
    a_subshell_is_known_after_its_holder_has_run_another_program,
    a_wrapper_or_another_scripts_subshell_takes_over,
    any_other_plan_or_a_first_report_speaks_for_itself,
    a_piped_loop_plans_for_the_script_that_holds_the_job,
    a_subshell_takes_over_from_its_sibling,
]:
    test("sh")
    test("bash")

a_background_step_keeps_its_task_when_it_counts_through_a_substitution()
