#!/usr/bin/env python3
"""Tries the built daemon's workers with real shards under `xargs -P`, and with a full board."""
import subprocess

from helpers import board, send_all, serving, stop_cleanly, tree


def requests(verb, tasks):
    return [{"type": verb, "task": task} for task in tasks]


def check_next_run(task, shards, workers):
    """The shards' usual times depend on the machine, so the answer is worked out from them."""
    board("forget", task)
    send_all(requests("plan", shards))
    board("plan", task, "--workers", str(workers))
    shown = tree(task)
    micros = [round(child["usual_seconds"] * 1e6) for child in shown["children"]]
    assert shown["workers"] == workers and len(micros) == len(shards)
    assert round(shown["estimate"]["seconds_left"] * 1e6) == max(sum(micros) // workers, *micros)
    assert not shown["estimate"]["is_rough"]
    board("forget", task)


def shards_under_xargs_are_learned_and_shared_out():
    shards = [f"ci/{n}" for n in range(12)]
    board("plan", "ci", "--workers", "4")
    send_all(requests("plan", shards))
    shard = '"$PROGRAM" report $0; sleep 0.3; "$PROGRAM" finish $0'
    xargs = ["xargs", "-P", "4", "-n", "1", "sh", "-ec", shard]
    subprocess.run(xargs, input="\n".join(shards), text=True, check=True)
    assert tree("ci")["state"] == "running"
    board("finish", "ci")
    assert tree("ci")["state"] == "complete"
    check_next_run("ci", shards, 4)


def a_full_board_is_shared_out():
    shards = [f"wide/{n}" for n in range(99_999)]
    send_all(requests("report", shards) + requests("finish", shards))
    for workers in [7, 2**63 - 1]:
        check_next_run("wide", shards, workers)


with serving() as daemon:
    shards_under_xargs_are_learned_and_shared_out()
    a_full_board_is_shared_out()
    stop_cleanly(daemon)
