#!/usr/bin/env python3
"""Tries the built program with real time zones and folders, and with a daemon that's stopped."""
import os
import signal
import subprocess
import time
from pathlib import Path
from unittest import mock

from helpers import board, empty_folder, eventually, learned, serving, stop_cleanly, tree


def environment(**variables):
    """Gives the program these variables, and none of the others that choose its folders."""
    folders = ["BOARD_DIR", "XDG_RUNTIME_DIR", "HOME"]
    kept = {name: value for name, value in os.environ.items() if name not in folders}
    return mock.patch.dict(os.environ, {**kept, **variables}, clear=True)


def files_below(folder):
    return {str(path) for path in Path(folder).rglob("*") if not path.is_dir()}


def run_once(task):
    board("report", task)
    board("finish", task)


def a_clock_time_is_in_the_users_zone_or_else_in_utc():
    with serving():
        board("report", "t", "--total", "100")
        time.sleep(1.1)
        board("report", "t", "--done", "100")  # With no time left, it's finishing right now.
        for zone, name, offset in [("UTC", "UTC", 0), ("Asia/Kolkata", "IST", 5.5), ("No/Such", "UTC", 0)]:
            before = int(time.time())
            with environment(BOARD_DIR="run", TZ=zone):
                headline = board("status").stdout.splitlines()[0]
            seconds = range(before, int(time.time()) + 1)
            clocks = [time.strftime("%H:%M:%S", time.gmtime(each + offset * 3600)) for each in seconds]
            assert any(headline.endswith(f"finishing at {clock} {name}.") for clock in clocks), headline


def a_command_gives_up_on_a_stopped_daemon_and_its_report_still_counts():
    with serving() as daemon:
        daemon.send_signal(signal.SIGSTOP)
        began = time.monotonic()
        command = board("report", "t", "--done", "2", check=False)
        assert 10 <= time.monotonic() - began < 15
        assert command.returncode == 3 and "no answer from a daemon" in command.stderr

        daemon.send_signal(signal.SIGCONT)
        eventually(lambda: " 2/? " in board("status").stdout)
        assert (tree("t")["state"], tree("t")["pid"]) == ("running", os.getpid())


def a_users_file_named_socket_keeps_the_daemon_from_starting():
    os.mkdir("run", 0o700)
    Path("run/socket").write_text("mine")
    assert board("serve", check=False).returncode == 1
    assert Path("run/socket").read_text() == "mine"


def a_folder_named_history_only_keeps_history_from_being_saved():
    os.mkdir("run", 0o700)
    os.mkdir("run/history")
    users_files = [Path("run/history/notes"), Path("run/history.lock")]
    for path in users_files:
        path.write_text("mine")
    with serving(stderr=subprocess.PIPE, text=True) as daemon:
        run_once("t")
        assert learned() == {"t": 1}
        stop_cleanly(daemon)
        assert "history can't be saved" in daemon.stderr.read()
    assert [path.read_text() for path in users_files] == ["mine", "mine"]


def check_files_are_in(folder):
    with serving() as daemon:
        run_once("t")
        assert Path(folder, "socket").is_socket()
        assert files_below(".") == files_below(folder)
        stop_cleanly(daemon)
    assert Path(folder, "history").is_file()
    assert files_below(".") == files_below(folder)


def board_dir_comes_before_the_other_folders():
    for folder in ["runtime", "home"]:
        os.mkdir(folder, 0o700)
    with environment(BOARD_DIR="run", XDG_RUNTIME_DIR="runtime", HOME="home"):
        check_files_are_in("run")
    assert os.listdir("runtime") == os.listdir("home") == []


def home_is_used_if_nothing_else_is_set():
    os.mkdir("home", 0o700)
    with environment(HOME="home"):
        check_files_are_in("home/.local/state/progress-board")


def with_no_folder_a_command_asks_for_board_dir():
    with environment():
        command = board("status", check=False)
    assert command.returncode == 2 and "BOARD_DIR" in command.stderr


for test in [
    a_clock_time_is_in_the_users_zone_or_else_in_utc,
    a_command_gives_up_on_a_stopped_daemon_and_its_report_still_counts,
    a_users_file_named_socket_keeps_the_daemon_from_starting,
    a_folder_named_history_only_keeps_history_from_being_saved,
    board_dir_comes_before_the_other_folders,
    home_is_used_if_nothing_else_is_set,
    with_no_folder_a_command_asks_for_board_dir,
]:
    with empty_folder():
        test()
