#!/usr/bin/env python3
"""Tries the built daemon's workers with real shards under `xargs -P`, and with a full board."""
import json
import os
import socket
import subprocess
import threading
import time

PROGRAM = os.environ["PROGRAM"]
os.environ["BOARD_DIR"] = "run"
os.environ.pop("BOARD_PARENT", None)


def board(*arguments):
    return subprocess.run([PROGRAM, *arguments], capture_output=True, check=True).stdout


def tree(task):
    return json.loads(board("status", "--json", task))["tree"]


def send_all(verbs, tasks):
    lines = [json.dumps({"type": verb, "task": task}) + "\n" for verb in verbs for task in tasks]
    with socket.socket(socket.AF_UNIX) as client, client.makefile() as replies:
        client.connect("run/socket")
        client.settimeout(60)
        writer = threading.Thread(target=client.sendall, args=("".join(lines).encode(),))
        writer.start()
        assert all(json.loads(replies.readline()) == {"type": "ok"} for _ in lines)
        writer.join()


def check_next_run(task, shards, workers):
    """The shards' usual times depend on the machine, so the answer is worked out from them."""
    board("forget", task)
    send_all(["plan"], shards)
    board("plan", task, "--workers", str(workers))
    shown = tree(task)
    micros = [round(child["usual_seconds"] * 1e6) for child in shown["children"]]
    assert shown["workers"] == workers and len(micros) == len(shards)
    assert round(shown["estimate"]["seconds_left"] * 1e6) == max(sum(micros) // workers, *micros)
    assert not shown["estimate"]["is_rough"]
    board("forget", task)


def shards_under_xargs_are_learned_and_shared_out():
    shards = [f"ci/{n}" for n in range(12)]
    board("plan", "ci", "--workers", "4")
    send_all(["plan"], shards)
    shard = '"$PROGRAM" report $0; sleep 0.3; "$PROGRAM" finish $0'
    xargs = ["xargs", "-P", "4", "-n", "1", "sh", "-ec", shard]
    subprocess.run(xargs, input="\n".join(shards), text=True, check=True)
    assert tree("ci")["state"] == "running"
    board("finish", "ci")
    assert tree("ci")["state"] == "complete"
    check_next_run("ci", shards, 4)


def a_full_board_is_shared_out():
    shards = [f"wide/{n}" for n in range(99_999)]
    send_all(["report", "finish"], shards)
    for workers in [7, 2**63 - 1]:
        check_next_run("wide", shards, workers)


daemon = subprocess.Popen([PROGRAM, "serve"])
try:
    deadline = time.monotonic() + 20
    while subprocess.run([PROGRAM, "status"], capture_output=True).returncode != 0:
        assert time.monotonic() < deadline
        time.sleep(0.05)
    shards_under_xargs_are_learned_and_shared_out()
    a_full_board_is_shared_out()
finally:
    daemon.terminate()
    assert daemon.wait(20) == 0
