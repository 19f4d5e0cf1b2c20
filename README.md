# One Progress Board
A Linux daemon that combines progress reports from nested, parallel scripts into one weighted tree.
Any terminal can ask how far the whole job is, when it should finish and what's holding it up.

Build it with `stet release -o out/board`, put out/ on your PATH, and start the daemon:

    board serve &

## An example
release.sh:
```sh
set -e
board forget release                 # Clear the last run.
board report release
board plan release/build --weight 3  # Announce the steps, so that they count from the start.
board plan release/upload

BOARD_PARENT=release sh build.sh
BOARD_PARENT=release sh step.sh upload 20
board finish release
```
build.sh:
```sh
set -e
board report build
BOARD_PARENT=$BOARD_PARENT/build sh step.sh linux 60 &
BOARD_PARENT=$BOARD_PARENT/build sh step.sh mac 20 &
wait
board finish build
```
step.sh:
```sh
set -e
board report "$1" --total "$2"
for n in $(seq "$2"); do
  sleep 0.2
  board report "$1" --done "$n"
done
board finish "$1"
```
While `sh release.sh` runs, `board status` (or `watch board status`) shows:
```
52.5% done, very roughly 12s left, finishing at 06:29:11 UTC.
Held up by release/build/linux: it will finish last (pid 18474).

release    [##########..........]   52.5%         very roughly 12s left
  build    [##############......]   70.0%         about 8s left
    linux  [########............]   40.0%  24/60  about 8s left
    mac    [####################]  100.0%  20/20  complete
  upload   [....................]    0.0%         planned
```

## Commands
| Command | What it does |
|-|-|
| `serve [--stall-after 30s]` | Runs the daemon until SIGINT or SIGTERM |
| `plan TASK` | Announces a task, or gives its weight or total, without taking it on |
| `report TASK` | Says that the calling script is working on a task |
| `finish TASK` | Says that the task's own work is over. Nothing else completes a task |
| `status [TASK] [--json]` | Shows the whole board, or one branch |
| `forget TASK` | Removes a branch, so that it can run again. It's refused while a living process works there |

`plan`, `report` and `finish` take `--weight N` (the task's share beside its siblings', 1 if it's never
given), `--total N` and `--done N` (the count so far, and not an increment). Any of them may come late.

TASK is a path below `--parent`, or else below `$BOARD_PARENT`. A task belongs to the process that ran
`board`, and is abandoned if that dies first. From a subshell or a wrapper that ends sooner, such as
`timeout` or `sudo`, pass `--pid $$`.

The exit code is 1 if a request is refused, 2 for a bad option, and 3 if no daemon answers within ten
seconds. Add `|| true` where a script should carry on without its board.

## The socket
It's named `socket`, and is in `$BOARD_DIR`, or else `$XDG_RUNTIME_DIR/progress-board`, or else
`~/.local/state/progress-board`. Only the daemon's user and root may use it. Send a line of JSON for
each request, and read a line for each reply:

    {"type":"report","task":"linux","parent":"release/build","weight":2,"total":60,"done":12}
    {"type":"ok"}

The types and fields are those of the commands, and src/protocol.stet has them all. A task belongs to
the process that connected, unless the request has `"process":{"pid":123}`.

## What's proved
- A task is complete exactly when it and everything below it have finished, apart from parents that
  never reported and only group others. Nothing else has a progress of 100%.
- Merging a report into a task leaves its count at the largest that was reported. Two reports give the
  same count, total, weight and stage in either order, and when they're repeated.
- Given which processes are alive, an unfinished task is abandoned exactly when its process isn't one
  of them. Neither it nor anything above it then has an estimate.
- A parent's estimate is never earlier than a child's.
- A request that's refused for lack of room leaves the board as it was, and so does a refused `forget`.
- No request is answered before its connection has passed the check of its user.

The rest is only tested: finding a report's task in the tree, which process a task belongs to and
whether it's alive, the check of a user itself, the weighted percentage, the size of an estimate,
stalls, the holdup, and the text that's printed. src/rules.tests compares generated histories with a
plain model. The scripts in test/ use real processes that are stopped, killed or left as zombies, rude
and concurrent clients, and a board of 100,000 tasks.

Arithmetic and indexes that aren't proved safe are checked at run time. If a bug made such a check fail,
the daemon would exit, and the board would be lost, since it's only kept in memory.
