#!/usr/bin/env python3
"""Tries the built daemon with rude clients, many at once, and the largest board that it allows."""
import ctypes
import itertools
import json
import os
import random
import signal
import subprocess
import time
from concurrent.futures import ThreadPoolExecutor

from helpers import (
    OK, PROGRAM, ask_all, board, connect, encode, eventually, has_died, send_all, serving,
    stop_cleanly,
)

PR_SET_CHILD_SUBREAPER = 36


def ask(**request):
    return ask_all([request])[0]


def report(task, **figures):
    return {"type": "report", "task": task, **figures}


def count_tasks(tree):
    return sum(1 + count_tasks(child) for child in tree["children"])


def shuffled_and_repeated_reports_count_once():
    reports = [report(f"mix/{task}", done=n, total=100) for task in range(10) for n in range(51)]
    batches = [random.Random(seed).sample(reports, len(reports)) for seed in range(16)]
    with ThreadPoolExecutor(len(batches)) as pool:
        assert all(reply == OK for replies in pool.map(ask_all, batches) for reply in replies)
    tree = ask(type="status", task="mix")["tree"]
    assert [child["done"] for child in tree["children"]] == [50] * 10
    assert tree["millionths"] == 500_000 and tree["children"][0]["pid"] == os.getpid()


def a_client_may_leave_without_its_replies():
    with connect() as client:
        client.sendall(encode(report("hasty", done=n) for n in range(1001)))
        client.sendall(b'{"type":"report","task":"hasty","done":5000}')  # It's cut short.
    eventually(lambda: ask(type="status", task="hasty").get("tree", {}).get("done") == 1000)


def rude_clients_hold_nobody_up():
    idle = [connect() for _ in range(500)]
    with connect() as deaf, connect() as endless, connect() as garbled:
        deaf.sendall(encode([{"type": "status"}] * 2000))
        endless.sendall(b"x" * 70_000)
        assert "can't be over" in json.loads(endless.makefile().readline())["reason"]
        garbled.sendall(b"\xff\x00\n" + b"[" * 60_000 + b"\n" + encode([report("polite")]))
        replies = garbled.makefile()
        assert [json.loads(replies.readline())["type"] for _ in range(3)] == ["refused"] * 2 + ["ok"]
        assert ask(**report("polite", done=1)) == OK
    assert ask(type="status", task="hasty")["tree"]["done"] == 1000
    for client in idle:
        client.close()


def has_socket(pid):
    try:
        files = [os.readlink(entry.path) for entry in os.scandir(f"/proc/{pid}/fd")]
    except FileNotFoundError:  # It closed one while we looked.
        return False
    return any(file.startswith("socket:") for file in files)


def a_report_that_waits_still_speaks_for_its_script(daemon):
    """Whoever dies before the daemon reads a report, its task is abandoned just if the script did."""
    assert ctypes.CDLL(None).prctl(PR_SET_CHILD_SUBREAPER, 1, 0, 0, 0) == 0  # Adopt orphans.
    cases = itertools.product(["plan", "report"], ["", "setsid"], [False, True], [False, True])
    wrong = []
    for verb, wrapper, script_dies, command_dies in cases:
        task = f"waits/{verb}-{wrapper}-{script_dies}-{command_dies}"
        daemon.send_signal(signal.SIGSTOP)
        line = f'{wrapper} "$PROGRAM" {verb} {task} & echo $!; exec sleep 60'
        script = subprocess.Popen(["sh", "-c", line], stdout=subprocess.PIPE, stderr=subprocess.STDOUT)
        try:
            command = int(script.stdout.readline())
            eventually(lambda: has_socket(command))
            time.sleep(0.3)  # It sends as soon as it has connected.
            for pid, dies in [(script.pid, script_dies), (command, command_dies)]:
                if dies:
                    os.kill(pid, signal.SIGKILL)
                    eventually(lambda: has_died(pid))
            daemon.send_signal(signal.SIGCONT)
            eventually(lambda: "tree" in ask(type="status", task=task))
            if (ask(type="status", task=task)["tree"]["state"] == "abandoned") != script_dies:
                wrong.append(task)
        finally:
            daemon.send_signal(signal.SIGCONT)
            script.kill()
            script.communicate()
    assert not wrong, wrong


def the_largest_board_can_be_shown():
    room = 100_000 - count_tasks(ask(type="status")["tree"])
    deepest = "/".join(["é" * 127] * 31)
    reports = [report(f"{deepest}/{n}", done=1, total=2) for n in range(100)]
    room -= 31 + 100 + 1  # The last is the parent of the rest.
    reports += [report(f"wide/{n}", done=1, total=2) for n in range(room)]
    send_all(reports)
    assert "full" in ask(**report("one more"))["reason"]
    assert board("status").stdout.count("\n") == 3 + 100_000


def hasty_count():
    return ask(type="status", task="hasty")["tree"]["done"]


def others_are_answered_during_a_backlog():
    backlog = [report("hasty", done=1001), *[{"type": "status"}] * 50, report("hasty", done=1002)]
    with connect() as client:
        client.sendall(encode(backlog))
    eventually(lambda: hasty_count() > 1000)
    assert hasty_count() == 1001
    eventually(lambda: hasty_count() == 1002, seconds=60)


def a_slow_reader_is_hung_up_on_and_its_reports_count():
    with connect() as client, client.makefile("rb") as replies:
        client.sendall(encode([{"type": "status"}, report("hasty", done=2000)]))
        eventually(lambda: hasty_count() == 2000, seconds=60)
        assert b"\n" not in replies.read()
        client.sendall(encode([report("hasty", done=3000)]))
        eventually(lambda: hasty_count() == 3000)


def a_signal_stops_the_daemon_during_a_backlog(daemon):
    with connect() as client:
        client.sendall(encode([report("hasty", done=3001), *[{"type": "status"}] * 3000]))
    eventually(lambda: hasty_count() == 3001)
    stop_cleanly(daemon)


def main():
    with serving() as daemon:
        shuffled_and_repeated_reports_count_once()
        a_client_may_leave_without_its_replies()
        rude_clients_hold_nobody_up()
        a_report_that_waits_still_speaks_for_its_script(daemon)

        # The rest need the full board that this leaves, whose status is long and slow.
        the_largest_board_can_be_shown()
        others_are_answered_during_a_backlog()
        a_slow_reader_is_hung_up_on_and_its_reports_count()
        a_signal_stops_the_daemon_during_a_backlog(daemon)


main()
