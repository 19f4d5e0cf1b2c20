#!/usr/bin/env python3
"""Tries the built daemon's history with real scripts, real kills and the most paths that it holds."""
import os
import stat
import subprocess
import time
from pathlib import Path

from helpers import board, empty_folder, learned, send_all, serving, stop_cleanly

os.umask(0o022)


def run_all(tasks):
    verbs = ["report", "finish", "forget"]
    send_all([{"type": verb, "task": task} for task in tasks for verb in verbs])


def a_script_is_learned_unless_it_dies_partway():
    with serving() as daemon:
        subprocess.run(["sh", "-c", """
            "$PROGRAM" report piped
            seq 3 | while read n; do "$PROGRAM" report piped --done $n; done
            "$PROGRAM" finish piped
            "$PROGRAM" report killed
            kill -KILL $$
        """])
        board("finish", "killed")
        stop_cleanly(daemon)
    assert stat.S_IMODE(os.stat("run/history").st_mode) == 0o600
    with serving():
        assert learned() == {"piped": 1}


def a_warning_that_nobody_reads_stops_nothing():
    os.mkdir("run", 0o700)
    Path("run/history").write_bytes(bytes(range(256)))
    reader, writer = os.pipe()
    os.close(reader)
    with serving(stderr=writer):
        assert learned() == {}
    os.close(writer)
    assert Path("run/history.moved.1").read_bytes() == bytes(range(256))


def a_users_file_or_link_is_moved_to_an_unused_name():
    os.mkdir("run", 0o700)
    Path("run/history.moved.1").write_text("moved earlier\n")
    Path("notes").write_text("my own notes\n")
    for number, make in [(2, os.link), (3, os.symlink)]:
        make(os.path.abspath("notes"), "run/mine")
        os.replace("run/mine", "run/history")
        with serving(stderr=subprocess.PIPE, text=True) as daemon:
            run_all(["a"])
            daemon.terminate()
            assert f"moved to run/history.moved.{number}\n" in daemon.communicate(timeout=20)[1]
        assert os.path.samefile(f"run/history.moved.{number}", "notes")
        with serving():
            assert learned() == {"a": 1}
    assert Path("notes").read_text() == "my own notes\n"
    assert Path("run/history.moved.1").read_text() == "moved earlier\n"


def a_pipe_in_place_of_the_file_stops_nothing():
    os.mkdir("run", 0o700)
    os.mkfifo("run/history")
    with serving(stderr=subprocess.PIPE) as daemon:
        assert b"history can't be read" in daemon.stderr.readline()


def a_full_history_drops_what_finished_longest_ago():
    paths = [f"wide/{n}" for n in range(100_000)]
    with serving():
        run_all(paths + ["wide/0", "first"])
        time.sleep(1)
    with serving():
        run_all(["second"])
        expected = {**dict.fromkeys(paths[3:] + ["first", "second"], 1), "wide/0": 2}
        assert learned() == expected
        assert board("history").stdout.count("\n") == 100_000
        board("history", "wide", "--clear")
        time.sleep(1)
    with serving():
        assert learned() == {"first": 1, "second": 1}


def runs_that_end_during_a_rewrite_outlast_a_kill():
    longest = "/".join(["é" * 127] * 31)
    with serving():
        run_all([f"{longest}/{n}" for n in range(5000)])
        during = []
        while not during:
            run_all([f"again/{n}" for n in range(100)])
            while os.path.exists("run/history.new"):
                during.append(f"during/{len(during)}")
                run_all(during[-1:])
        time.sleep(1)
    with serving():
        assert learned("during") == dict.fromkeys(during, 1)


for test in [
    a_script_is_learned_unless_it_dies_partway,
    a_warning_that_nobody_reads_stops_nothing,
    a_users_file_or_link_is_moved_to_an_unused_name,
    a_pipe_in_place_of_the_file_stops_nothing,
    a_full_history_drops_what_finished_longest_ago,
    runs_that_end_during_a_rewrite_outlast_a_kill,
]:
    with empty_folder():
        test()
