"""What the Python scripts share. Importing it points the built program at a board in ./run."""
import contextlib
import json
import os
import socket
import subprocess
import tempfile
import threading
import time

PROGRAM = os.environ["PROGRAM"]
os.environ["BOARD_DIR"] = "run"
os.environ.pop("BOARD_PARENT", None)

OK = {"type": "ok"}


def board(*arguments, check=True):
    """Runs a command, which has to succeed unless `check` is false."""
    return subprocess.run([PROGRAM, *arguments], capture_output=True, text=True, check=check)


def tree(task):
    return json.loads(board("status", "--json", task).stdout)["tree"]


def learned(*task):
    """The number of runs of each path that has any."""
    listing = json.loads(board("history", "--json", *task).stdout)
    return {each["task"]: each["runs"] for each in listing["tasks"]}


def eventually(condition, seconds=20):
    deadline = time.monotonic() + seconds
    while not condition():
        assert time.monotonic() < deadline
        time.sleep(0.01)


def has_died(pid):
    try:
        with open(f"/proc/{pid}/stat") as stat:
            return stat.read().rpartition(")")[2].split()[0] == "Z"
    except (FileNotFoundError, ProcessLookupError):
        return True


@contextlib.contextmanager
def empty_folder():
    """Works in a new folder, and so with a board and a history that no other test has used."""
    before = os.getcwd()
    with tempfile.TemporaryDirectory(dir=before) as folder:
        os.chdir(folder)
        try:
            yield
        finally:
            os.chdir(before)


@contextlib.contextmanager
def serving(*arguments, **options):
    """Runs a daemon, and kills it at the end unless it has been stopped."""
    daemon = subprocess.Popen([PROGRAM, "serve", *arguments], **options)
    try:
        eventually(lambda: board("status", check=False).returncode == 0)
        yield daemon
    finally:
        daemon.kill()
        daemon.wait()


def stop_cleanly(daemon):
    daemon.terminate()
    assert daemon.wait(20) == 0


def connect():
    client = socket.socket(socket.AF_UNIX)
    client.connect("run/socket")
    client.settimeout(60)
    return client


def encode(requests):
    return "".join(json.dumps(request) + "\n" for request in requests).encode()


def ask_all(requests):
    """Sends the requests on one connection, and returns their replies."""
    with connect() as client, client.makefile() as replies:
        writer = threading.Thread(target=client.sendall, args=(encode(requests),))
        writer.start()
        answers = [json.loads(replies.readline()) for _ in requests]
        writer.join()
        return answers


def send_all(requests):
    assert ask_all(requests) == [OK] * len(requests)
