# One Progress Board
A Linux daemon that combines progress reports from nested, parallel scripts into one weighted tree.
Any terminal can ask how far the whole job is, when it should finish and what's holding it up.

Build it with `stet release -o out/board`, put out/ on your PATH, and start the daemon:

    board serve &

The board is only kept in memory. **If the daemon is restarted in the middle of a job, the job can look
complete when it isn't,** because its unfinished tasks are missing until they report again. **A restart in
mid-task can also save the tail of a run as a whole run,** which makes its usual time too short.
`board history TASK --clear` drops it, along with the task's other runs.

## An example
release.sh:
```sh
set -e
board forget release                 # Clear the last run.
board report release
board plan release/build --weight 3  # Announce the steps, so that they count from the start.
board plan release/upload

BOARD_PARENT=release sh build.sh
BOARD_PARENT=release sh step.sh upload 20
board finish release
```
build.sh:
```sh
set -e
board report build
BOARD_PARENT=$BOARD_PARENT/build sh step.sh linux 60 &
BOARD_PARENT=$BOARD_PARENT/build sh step.sh mac 20 &
wait
board finish build
```
step.sh:
```sh
set -e
board report "$1" --total "$2"
for n in $(seq "$2"); do
  sleep 0.2
  board report "$1" --done "$n"
done
board finish "$1"
```
While `sh release.sh` runs, `board status` (or `watch board status`) shows:
```
52.5% done, very roughly 12s left, finishing at 06:29:11 UTC.
Held up by release/build/linux: it will finish last (pid 18474).

release    [##########..........]   52.5%         very roughly 12s left
  build    [##############......]   70.0%         about 8s left
    linux  [########............]   40.0%  24/60  about 8s left
    mac    [####################]  100.0%  20/20  complete
  upload   [....................]    0.0%         planned
```

## A second run
The daemon learns how long each task takes, so even steps with nothing to count get estimates. job.sh:
```sh
board forget job
board report job
board plan job/build
board plan job/ship
board report job/build; sleep 4; board finish job/build
board report job/ship; sleep 2; board finish job/ship
board finish job
```
Its first run has little to go by. A second into the next, `board status` shows:
```
0.0% done, about 5s left, finishing at 08:35:00 UTC.
Held up by job/build: it will finish last (pid 6139).

job      [....................]  0.0%    about 5s left (usually 6s)
  build  [....................]  0.0%    about 3s left (usually 4s)
  ship   [....................]  0.0%    planned (usually 2s)
```
Afterward, `board history` shows:
```
job        usually 6s  2 runs
job/build  usually 4s  2 runs
job/ship   usually 2s  2 runs
```
A task's usual time is the median of its last five runs, each from its first `report` to its first
`finish`. Past that time it's shown as overdue. A step with no children and nothing to count is expected
to be quiet, and doesn't stall until it has had twice its usual time. In JSON, an unfinished task has
`usual_seconds`, and `"overdue":true` when it is.

Nobody knows when a planned step will start, so its own status has no clock time. Above, `board status
job/ship` begins "0.0% done, about 2s left once it starts." A planned branch or board is worded alike.

- **A task's path must be the same on each run.** One with a date or a version in it never has a usual
  time.
- **A run with less to do is overestimated,** as when a build is mostly cached. If a job has changed for
  good, `board history job --clear` starts it afresh.

History is kept in the file `history`, in `$BOARD_DIR` or else `~/.local/state/progress-board`, and only
its user can read it. It holds 100,000 paths. A clean stop loses none of it, and a kill at most the last
second. If it's damaged or can't be saved, the daemon warns on standard error and serves anyway.

The daemon takes these names in that folder, so keep your own files clear of them:

| Name | What it's for | If a file of yours has that name |
|-|-|-|
| `history` | The saved history | It's moved, unchanged, and a warning says where. If it can't be, it's left alone and no history is saved |
| `history.moved.1`, `.2` and so on | Where such a file is moved to | The next name is used |
| `history.new`, `.history.new.*.saving~` | A history that's being written | **It's overwritten or removed** |
| `history.lock` | Keeps out a second daemon | It's locked, and left as it is |
| `socket` | The socket, if it's in that folder | The daemon doesn't start |

## Steps that run at once
Planned steps are taken to follow one at a time. If a task runs several of its children at once, say how
many with `--workers`. shards.sh:
```sh
board forget test
board report test --workers 4
for n in $(seq 8); do board plan test/$n; done
seq 8 | xargs -P 4 -n 1 sh -c 'board report test/$0; sleep 3; board finish test/$0'
board finish test
```
A second into its second run, the shards have 20s left between them, and `board status` shows:
```
0.0% done, about 5s left, finishing at 09:06:16 UTC.
Held up by test/2: it will finish last (pid 6840).

test  [....................]  0.0%    about 5s left (usually 6s)
  1   [....................]  0.0%    about 2s left (usually 3s)
  2   [....................]  0.0%    about 2s left (usually 3s)
  3   [....................]  0.0%    about 2s left (usually 3s)
  4   [....................]  0.0%    about 2s left (usually 3s)
  5   [....................]  0.0%    planned (usually 3s)
  6   [....................]  0.0%    planned (usually 3s)
  7   [....................]  0.0%    planned (usually 3s)
  8   [....................]  0.0%    planned (usually 3s)
```
The time that the unfinished children have left is shared evenly among the workers, though a task is
never expected before its longest child. The largest number that it was given stands until it's
forgotten, and is `workers` in its JSON. Like any task that's been planned or reported, it then needs a
`finish` of its own.

- **A last round that leaves workers idle can take longer than estimated.** Five shards of 4s on four
  workers are estimated at 5s, and take 8s.
- **A parent still takes its usual time if that's longer,** as it may be after you add workers.
  `board history test --clear` starts it afresh, along with its children.

## Commands
| Command | What it does |
|-|-|
| `serve [--stall-after 30s]` | Runs the daemon until SIGINT or SIGTERM |
| `plan TASK` | Announces a task, or gives its weight or total, without taking it on |
| `report TASK` | Says that the calling script is working on a task |
| `finish TASK` | Says that the task's own work is over. Nothing else completes a task |
| `status [TASK] [--json]` | Shows the whole board, or one branch |
| `forget TASK` | Removes a branch, so that it can run again. It's refused while a living process holds a task that's under way there |
| `history [TASK] [--json]` | Lists the usual times, everywhere or in one branch. `forget` keeps them |
| `history TASK --clear` | Drops a branch's history, and leaves its tasks on the board |

`plan`, `report` and `finish` take `--weight N` (the task's share beside its siblings', 1 if it's never
given), `--total N`, `--done N` (the count so far, and not an increment) and `--workers N` (how many of
its children run at once, at least 1). Any of them may come late.

A task can scan for its work before it gives a total. If it has counted nothing yet, its pace starts from
its first total, or from a larger one. **Setup after the total was given still counts toward the pace,**
so give the total just before the counting begins.

TASK is a path below `--parent`, or else below `$BOARD_PARENT`. A task belongs to the process that ran
`board`, and is abandoned if that dies first. From a wrapper that ends sooner, such as `timeout`, `xargs`
or `sudo`, pass `--pid $$`.

- **`err=$(board report x 2>&1)` in bash, and `|| true` in a Makefile, leave the task with a process that
  ends at once,** so it's abandoned. Pass `--pid $$` in bash, or `--pid $$PPID` in a recipe to name `make`.
- **Under bash, a child script with no `#!` line passes for a subshell, unless it gives `--pid $$`.** If it's
  killed while it reports on its caller's task, that task isn't abandoned, and its run can be learned.

A subshell, such as a piped loop, speaks for its script on a task that the script already holds. If the
subshell is the first to report, even on a task that the script planned, the task is its own and is
abandoned when the loop ends. So report once before the loop, or else pass `--pid $$`:
```sh
board report copy --total 3
seq 3 | while read n; do board report copy --done "$n"; done
board finish copy
```
A subshell also plans for its script, if the script holds the nearest task above the step that's under way.
So report the job before you plan its steps in a loop:
```sh
board report job
seq 2 | while read n; do board plan "job/$n"; done
```

It can't always be told whose a subshell is. So **any subshell of the same script speaks for a living
holder, unless its parents lead back to the script without passing through that holder.** That lets a
background step count through `tee >(…)` or `> >(…)`. The limit is that one background step can pass for
another that holds the same task, once the script or a subshell in between has ended, or the script has run
`exec`. Its crash then isn't shown as abandoned. With `--pid $BASHPID`, it speaks for itself.

A branch below the top level that has begun, and has nothing under way in it, is shown as `waiting`.
It's only stalled once its parent is, with nothing under way beside it. Reporting on a branch itself,
as build.sh does, keeps it watched between its steps: it then stalls after any long silence.

The exit code is 1 if a request is refused, 2 for a bad option, and 3 if no daemon answers within ten
seconds. Add `|| true` where a script should carry on without its board, with a `--pid` if that's in a
Makefile.

## The socket
It's named `socket`, and is in `$BOARD_DIR`, or else `$XDG_RUNTIME_DIR/progress-board`, or else
`~/.local/state/progress-board`. Only the daemon's user and root may use it. Send a line of JSON for
each request, and read a line for each reply:

    {"type":"report","task":"linux","parent":"release/build","weight":2,"total":60,"done":12}
    {"type":"ok"}
    {"type":"history","task":"job/ship"}
    {"type":"history","tasks":[{"task":"job/ship","usual_seconds":2.003587,"runs":2}]}
    {"type":"history","task":"job","clear":true}
    {"type":"ok"}

Replies come in order. A client that leaves one waiting for 30 seconds gets no more. Its reports are held
up meanwhile, but still count. The types and fields are those of the commands, and src/protocol.stet has
them all. A task belongs to the process that connected, unless the request has `"process":{"pid":123}`.

## What's proved
NOTES.md has the full rules. A task is *under way* from its first `report` until its `finish`. Its
*holder* is the one process that it belongs to then, which changes if another takes it over. A parent's
*parts* are its children, and any units that it counts itself.

**Reports**
- A report that's accepted is merged once into the task that it names. Its missing ancestors are added,
  and every other task stays as it was. The board itself only refuses one that it has no room for.
- A task's count, total, weight and number of workers are the largest that were reported. Two reports
  leave the same figures in either order, and the task just as far along: planned, under way or finished.
  One that's sent twice in a row changes nothing the second time.
- A request that's refused leaves the board and the history as they were, and so does a status or a
  listing of history.

**Forgetting**
- `forget` removes all of its branch, and nothing else but parents that never reported and are left
  empty. It frees exactly the room that they took.
- The board refuses it exactly when a task there is under way and its holder is alive. So it can remove a
  task that's only planned, or one that a helper took over from a living script before the helper ended.

**Processes**
- A task changes hands exactly as NOTES.md says, and only to the process that the report speaks for.
- A report never speaks for a process other than its own, except that a `board` command's may speak for
  the task's living holder. If the task has no holder, a `plan` may speak for the living holder of the
  nearest task above that's under way. That they do so from the holder's subshells, and from nowhere else,
  isn't proved, and has exceptions. NOTES.md lists those that are known.
- A status or a `forget` asks the kernel about the holder or the planners of every unfinished task in
  its branch. One only counts as dead if the kernel says that its ID is unused, or has another start
  time.
- Once a connection's process has been found, its reports never go to a later one with the same ID,
  and only count as a dead process's if the kernel says that it has died or is dying.
- A task that's under way is abandoned exactly when its holder is dead, even if the script that began it
  lives. One that's only planned is abandoned exactly when all the processes that planned it are dead.
  An abandoned task has no estimate, even for its own units, and nor does anything above it.

**Learning**
- A request teaches at most one run, and only by finishing a task that was under way. It's the time since
  that task's first `report`, and goes under its own path. No later report can end that run again.
- A run is never learned unless each holder was alive when the task was taken over or finished. That the
  daemon finds a living holder alive, and so does learn such a run, is only tested.
- A path that learns a run keeps its last five. Any other path keeps its runs as they were, or is dropped
  whole. That paths are only dropped to make room in a full history is only tested.
- A usual time is the median of a path's runs, or the longer of two middle ones.
- `forget` leaves history as it was, and clearing history leaves the board as it was.
- What's said here of progress, completion and abandoned tasks holds whatever the history.

**Progress and stalls**
- A status has every task of the branch that was asked for, each with its own figures.
- A task is complete exactly when it and everything below it have finished, apart from parents that
  never reported and only group others. Nothing else has a progress of 100%.
- Any other task's progress is the weighted mean of its parts', rounded down and kept below 100%. No
  number of workers has a part in that, or in whether a task is complete.
- A branch can only be stalled or waiting if it has begun, isn't complete and has no abandoned task.
- If such a branch is below the top level and has nothing under way, it's stalled exactly when its parent
  is stalled and none of its siblings has anything under way. Otherwise it's waiting, which nothing else
  ever is. Nothing above it is complete.
- Any other such branch, including a top-level job, is stalled exactly when nothing in it has had news for
  `--stall-after`, and no step in it is expected to be quiet. A step stops being expected to be quiet
  once it has had twice its usual time.
- The status of a branch gives each task the state that it has on the whole board.

**Estimates**

These rules are proved for each task's own calculation, given its children's estimates. That a status
shows the results of those calculations is only tested. A pace that comes to over about 36,000 years is
ignored, and a sum stops there.
- A running or stalled task with no children goes by its pace exactly when it has a second's worth of
  counts and a total that it hasn't passed. Its estimate is the time that its remaining units take at that
  pace. Between counts it runs down, by at most one unit's time. A retry goes by its own counts.
- Otherwise, or if it's planned, its estimate is what's left of any usual time. That's all of it until
  its first `report`, then runs down to zero, and is ignored from twice that time on. Neither is rough.
- If a task is under way and has counted nothing, a first or larger total starts its pace afresh, with no
  earlier time in it. A repeated report never does, unless it takes the task over from another process.
- A parent's parts give a time exactly when some are left, and each can be timed or guessed. With no
  number of workers, that's the time of the longest that has begun, plus those that are planned. If all
  have begun and are timed, it's then no later than the slowest.
- With a number of workers, it's the sum of the parts' times divided by that, or the longest part's if
  that's longer, even a guessed one's. It's never more than their sum. With or without workers, it's rough
  exactly when a part is guessed or rough.
- A parent that can finish takes the longer of that and what's left of its usual time. Once it has begun,
  it has no estimate if a part can be neither timed nor guessed. Its estimate is never shorter than a
  child's.

**The daemon**
- No request, however malformed or huge its figures, can fail a run-time check while it's being
  answered, which would end the daemon. The proof leaves out running out of memory or stack, though
  the tree is proved to be at most 32 deep.
- No request is answered unless the kernel says that it's from the daemon's user or root. Unless it's
  run by root, a command only sends its request to its own user's daemon.
- A new history is only renamed into place after the daemon has checked that it may replace what's there,
  and lines are only added to a file after its first line has passed. Those checks are only tested.
- Once a reply is lost, the daemon ends its side of that connection, and sends nothing more on it.

The proofs take the kernel's answers, and the claims of Stet's library, as true.

## What's only tested
- Reading the command line, choosing what to do from a request's type, and splitting a path into names.
- Finding the process that a report speaks for, such as the script that ran `board` or the one that
  it's a subshell of, and that a zombie counts as dead.
- How long a branch, or a task's own units, has been running. Rough estimates are guessed from that.
- Which task is named as the holdup, and that a waiting branch is passed over while a sibling works.
  Only the choice of the slowest among a task's other parts is proved.
- That the headline shows a stall, and which of a task's planners is named.
- Finding a path's runs in the history, which goes by the path's SHA-256. Which paths are listed, cleared
  or dropped, and when a task is shown as overdue.
- Saving and loading history, and telling a user's file from a history and moving it aside.
- The JSON and the text that's printed, and the exit codes.
- That a slow or rude client holds up neither the others nor a shutdown. NOTES.md says where that ends.

src/rules.tests sends generated histories to the service, and compares every status with a plain model in
src/model.tests. In them, tasks change hands, are forgotten and run again, processes die, their IDs are
reused, and figures run from 0 to the largest. src/subshells.tests does the like for families of processes
that fork, run programs and end. src/main.tests saves history to a disk that's slow, full or failing, and
puts users' files in its place. The scripts in test/ use real processes that are stopped, killed, adopted
or left as zombies, subshells of sh and bash, shards under `xargs -P`, rude and concurrent clients, a
board of 100,000 tasks and a history of as many paths. Other users and other PID namespaces are only
simulated.

## What's checked at run time
Outside the answering of a request, what isn't proved safe is checked at run time. If a bug made such a
check fail as a connection is read or its reply is written, only that connection would end. In a client,
only that command would. In loading or saving history, the daemon would. The board is only kept in memory,
so it's lost if the daemon is killed or runs out of memory.
