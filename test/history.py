#!/usr/bin/env python3
"""Tries the built daemon's history with real scripts, real kills and the most paths that it holds."""
import contextlib
import json
import os
import socket
import stat
import subprocess
import threading
import time

PROGRAM = os.environ["PROGRAM"]
os.environ["BOARD_DIR"] = "run"
os.environ.pop("BOARD_PARENT", None)
os.umask(0o022)


def board(*arguments):
    return subprocess.run([PROGRAM, *arguments], capture_output=True, text=True)


def eventually(condition, seconds=60):
    deadline = time.monotonic() + seconds
    while not condition():
        assert time.monotonic() < deadline
        time.sleep(0.002)


@contextlib.contextmanager
def serving(**options):
    """Runs a daemon, and kills it at the end."""
    daemon = subprocess.Popen([PROGRAM, "serve"], **options)
    try:
        eventually(lambda: board("status").returncode == 0)
        yield daemon
    finally:
        daemon.kill()
        daemon.wait()


def learned(*task):
    listing = json.loads(board("history", "--json", *task).stdout)
    return {each["task"]: each["runs"] for each in listing["tasks"]}


def run_all(tasks):
    verbs = ["report", "finish", "forget"]
    lines = [json.dumps({"type": verb, "task": task}) + "\n" for task in tasks for verb in verbs]
    with socket.socket(socket.AF_UNIX) as client, client.makefile() as replies:
        client.connect("run/socket")
        client.settimeout(60)
        writer = threading.Thread(target=client.sendall, args=("".join(lines).encode(),))
        writer.start()
        assert all(json.loads(replies.readline()) == {"type": "ok"} for _ in lines)
        writer.join()


def a_script_is_learned_unless_it_dies_partway():
    with serving() as daemon:
        subprocess.run(["sh", "-c", """
            "$PROGRAM" report piped
            seq 3 | while read n; do "$PROGRAM" report piped --done $n; done
            "$PROGRAM" finish piped
            "$PROGRAM" report killed
            kill -KILL $$
        """])
        assert board("finish", "killed").returncode == 0
        daemon.terminate()
        assert daemon.wait(20) == 0
    assert stat.S_IMODE(os.stat("run/history").st_mode) == 0o600
    with serving():
        assert learned() == {"piped": 1}


def a_warning_that_nobody_reads_stops_nothing():
    with open("run/history", "wb") as saved:
        saved.write(bytes(range(256)))
    reader, writer = os.pipe()
    os.close(reader)
    with serving(stderr=writer):
        assert learned() == {}
    os.close(writer)


def a_users_file_or_link_is_moved_to_an_unused_name():
    with open("notes", "w") as notes:
        notes.write("my own notes\n")
    for number, make in [(2, os.link), (3, os.symlink)]:
        make(os.path.abspath("notes"), "run/mine")
        os.replace("run/mine", "run/history")
        with serving(stderr=subprocess.PIPE, text=True) as daemon:
            run_all(["a"])
            daemon.terminate()
            assert f"moved to run/history.moved.{number}\n" in daemon.communicate(timeout=20)[1]
        assert os.path.samefile(f"run/history.moved.{number}", "notes")
        with serving():
            assert learned() == {"a": 1}
    with open("notes") as notes, open("run/history.moved.1", "rb") as earlier:
        assert notes.read() == "my own notes\n" and earlier.read() == bytes(range(256))


def a_pipe_in_place_of_the_file_stops_nothing():
    os.remove("run/history")
    os.mkfifo("run/history")
    with serving(stderr=subprocess.PIPE) as daemon:
        assert b"history can't be read" in daemon.stderr.readline()


def a_full_history_drops_what_finished_longest_ago():
    paths = [f"wide/{n}" for n in range(100_000)]
    with serving():
        run_all(paths + ["wide/0", "first"])
        time.sleep(1)
    with serving():
        run_all(["second"])
        expected = {**dict.fromkeys(paths[3:] + ["first", "second"], 1), "wide/0": 2}
        assert learned() == expected
        assert board("history").stdout.count("\n") == 100_000
        assert board("history", "wide", "--clear").returncode == 0
        time.sleep(1)
    with serving():
        assert learned() == {"first": 1, "second": 1}


def runs_that_end_during_a_rewrite_outlast_a_kill():
    longest = "/".join(["é" * 127] * 31)
    with serving():
        run_all([f"{longest}/{n}" for n in range(5000)])
        during = []
        while not during:
            run_all([f"again/{n}" for n in range(100)])
            while os.path.exists("run/history.new"):
                during.append(f"during/{len(during)}")
                run_all(during[-1:])
        time.sleep(1)
    with serving():
        assert learned("during") == dict.fromkeys(during, 1)


a_script_is_learned_unless_it_dies_partway()
a_warning_that_nobody_reads_stops_nothing()
a_users_file_or_link_is_moved_to_an_unused_name()
a_pipe_in_place_of_the_file_stops_nothing()
a_full_history_drops_what_finished_longest_ago()
runs_that_end_during_a_rewrite_outlast_a_kill()
