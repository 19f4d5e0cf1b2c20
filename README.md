# One Progress Board
One Progress Board is a Linux daemon for jobs that are made of nested, parallel scripts, such as a release.
Each script reports its own progress with the `board` command, and the daemon combines the reports into one
weighted tree. Any terminal can then ask how far the whole job is, when it should finish and what's
holding it up. If a script dies or goes quiet, the board says so.

## Getting started
Build the program, put it on your PATH, and start the daemon:
```sh
stet release -o out/board
export PATH="$PWD/out:$PATH"
board serve &
```
Then save these three scripts in an empty folder, and change to it.

release.sh plans its two steps, and then runs them:
```sh
set -e
board forget release                 # Clear the last run.
board report release
board plan release/build --weight 3  # Announce the steps, so that they count from the start.
board plan release/upload

BOARD_PARENT=release sh build.sh
BOARD_PARENT=release sh step.sh upload 20
board finish release
```
build.sh runs two steps side by side:
```sh
set -e
board report build
BOARD_PARENT=$BOARD_PARENT/build sh step.sh linux 60 &
BOARD_PARENT=$BOARD_PARENT/build sh step.sh mac 20 &
wait
board finish build
```
step.sh stands in for the real work, and counts its units:
```sh
set -e
board report "$1" --total "$2"
for n in $(seq "$2"); do
  sleep 0.2
  board report "$1" --done "$n"
done
board finish "$1"
```
Now run the release, and ask how it's going:
```sh
sh release.sh &
sleep 5
board status
```
You should see something like this:
```
52.5% done, very roughly 12s left, finishing at 06:29:11 UTC.
Held up by release/build/linux: it will finish last (pid 18474).

release    [##########..........]   52.5%         very roughly 12s left
  build    [##############......]   70.0%         about 8s left
    linux  [########............]   40.0%  24/60  about 8s left
    mac    [####################]  100.0%  20/20  complete
  upload   [....................]    0.0%         planned
```

To keep it on the screen, use `watch board status`.

The board is only kept in memory. **If the daemon is restarted in the middle of a job, the job can look
complete when it isn't,** because its unfinished tasks are missing until they report again. **A restart in
mid-task can also save the tail of a run as a whole run,** which makes later estimates too short.
`board history TASK --clear` drops it, along with the task's other runs.

## Commands
| Command | What it does |
|-|-|
| `serve [--stall-after 30s]` | Runs the daemon until SIGINT or SIGTERM |
| `plan TASK` | Announces a task, or gives its weight or total, without taking it on |
| `report TASK` | Says that the calling script is working on a task |
| `finish TASK` | Says that the task's own work is over. Nothing else completes a task |
| `status [TASK] [--json]` | Shows the whole board, or one branch |
| `forget TASK` | Removes a branch, so that it can run again. It's refused while a living process is working in it |
| `history [TASK] [--json]` | Lists the usual times, everywhere or in one branch. `forget` keeps them |
| `history TASK --clear` | Drops a branch's history, and leaves its tasks on the board |

TASK is a path, such as `release/build`. It's below `--parent`, or else below `$BOARD_PARENT`. A *branch*
is a task with everything below it.

`plan`, `report` and `finish` take `--weight N` (the task's share beside its siblings', 1 if it's never
given), `--total N`, `--done N` (the count so far, and not an increment) and `--workers N` (how many of
its children run at once, at least 1). Any of them may come late, and the largest that a task was given
stands until it's forgotten.

A task can scan for its work before it gives a total. If it has counted nothing yet, its pace starts from
its first total, or from a larger one. **Setup after the total was given still counts toward the pace,**
so give the total just before the counting begins.

The exit code is 1 if a request is refused, 2 for a bad option, and 3 if no daemon answers within ten
seconds. Add `|| true` where a script should carry on without its board, with a `--pid` if that's in a
Makefile (see "Which process a task belongs to").

## Reading a status
A task is *under way* from its first `report` until its `finish`. Its *holder* is the one process that it
belongs to then, which is usually the script that reported it.

| State | What it means |
|-|-|
| planned | Nothing in the branch has begun |
| running | It has begun. Its row shows the time left, if there's an estimate |
| waiting | It's below the top level and has begun, but nothing in it is under way |
| stalled | Nothing in it has had news for `--stall-after`. A repeated report isn't news |
| abandoned | Its holder has died. If it's only planned, every process that planned it has |
| blocked | Something below it is abandoned, so it can't finish |
| complete | It has finished, and so has everything below it |

A waiting branch is only stalled once its parent is, with nothing under way beside it. Reporting on a
branch itself, as build.sh does, keeps it watched between its steps: it then stalls after any long silence.

An estimate says "very roughly" if some of it is guessed from weights, and "about" if it all comes from
counts or earlier runs.

## A second run
The daemon learns how long each task takes, so even steps with nothing to count get estimates. Save
this as job.sh, and run `sh job.sh` twice:
```sh
board forget job
board report job
board plan job/build
board plan job/ship
board report job/build; sleep 4; board finish job/build
board report job/ship; sleep 2; board finish job/ship
board finish job
```
Its first run has little to go by. A second into the next, `board status` shows:
```
0.0% done, about 5s left, finishing at 08:35:00 UTC.
Held up by job/build: it will finish last (pid 6139).

job      [....................]  0.0%    about 5s left (usually 6s)
  build  [....................]  0.0%    about 3s left (usually 4s)
  ship   [....................]  0.0%    planned (usually 2s)
```
Afterward, `board history` shows:
```
job        usually 6s  2 runs
job/build  usually 4s  2 runs
job/ship   usually 2s  2 runs
```
A task's usual time is the median of its last five runs, each from its first `report` to its first
`finish`. Past that time it's shown as overdue. A step with no children and nothing to count is expected
to be quiet, and doesn't stall until it has had twice its usual time. In JSON, an unfinished task has
`usual_seconds`, and `"overdue":true` when it is.

Nobody knows when a planned step will start, so its own status has no clock time. Above, `board status
job/ship` begins "0.0% done, about 2s left once it starts." A planned branch or board is worded alike.

- **A task's path must be the same on each run.** One with a date or a version in it never has a usual
  time.
- **A run with less to do is overestimated,** as when a build is mostly cached. If a job has changed for
  good, `board history job --clear` starts it afresh.

## Steps that run at once
Planned steps are taken to follow one at a time. If a task runs several of its children at once, say how
many with `--workers`, as this script does:
```sh
board forget test
board report test --workers 4
for n in $(seq 8); do board plan test/$n; done
seq 8 | xargs -P 4 -n 1 sh -c 'board report test/$0; sleep 3; board finish test/$0'
board finish test
```
A second into its second run, the shards have 20s left between them, and `board status` shows:
```
0.0% done, about 5s left, finishing at 09:06:16 UTC.
Held up by test/2: it will finish last (pid 6840).

test  [....................]  0.0%    about 5s left (usually 6s)
  1   [....................]  0.0%    about 2s left (usually 3s)
  2   [....................]  0.0%    about 2s left (usually 3s)
  3   [....................]  0.0%    about 2s left (usually 3s)
  4   [....................]  0.0%    about 2s left (usually 3s)
  5   [....................]  0.0%    planned (usually 3s)
  6   [....................]  0.0%    planned (usually 3s)
  7   [....................]  0.0%    planned (usually 3s)
  8   [....................]  0.0%    planned (usually 3s)
```
The time that the unfinished children have left is shared evenly among the workers, though a task is
never expected before its longest child. The number is `workers` in its JSON. Like any task that's been
planned or reported, a task that's given workers needs a `finish` of its own.

- **A last round that leaves workers idle can take longer than estimated.** Five shards of 4s on four
  workers are estimated at 5s, and take 8s.
- **A parent still takes its usual time if that's longer,** as it may be after you add workers.
  `board history test --clear` starts it afresh, along with its children.

## Which process a task belongs to
A task belongs to the process that ran `board`, and is abandoned if that dies first. Another process can
take it over by reporting on it, as a retry does. From a wrapper that ends sooner, such as `timeout`,
`xargs` or `sudo`, pass `--pid $$`.

- **`err=$(board report x 2>&1)` in bash, and `|| true` in a Makefile, leave the task with a process that
  ends at once,** so it's abandoned. Pass `--pid $$` in bash, or `--pid $$PPID` in a recipe to name `make`.
- **Under bash, a child script with no `#!` line passes for a subshell, unless it gives `--pid $$`.** If it's
  killed while it reports on its caller's task, that task isn't abandoned, and its run can be learned.

### Subshells
A subshell, such as a piped loop, speaks for its script on a task that the script already holds. If the
subshell is the first to report, even on a task that the script planned, the task is its own and is
abandoned when the loop ends. So report once before the loop, or else pass `--pid $$`:
```sh
board report copy --total 3
seq 3 | while read n; do board report copy --done "$n"; done
board finish copy
```
A subshell also plans for its script, if the script holds the nearest task above the step that's under way.
So report the job before you plan its steps in a loop:
```sh
board report job
seq 2 | while read n; do board plan "job/$n"; done
```

It can't always be told whose a subshell is. So **any subshell of the same script speaks for a living
holder, unless its parents lead back to the script without passing through that holder.** That lets a
background step count through `tee >(…)` or `> >(…)`. The limit is that one background step can pass for
another that holds the same task, once the script or a subshell in between has ended, or the script has run
`exec`. Its crash then isn't shown as abandoned. With `--pid $BASHPID`, it speaks for itself.

## The history's file
History is kept in the file `history`, in `$BOARD_DIR` or else `~/.local/state/progress-board`, and only
its user can read it. It holds 100,000 paths. A clean stop loses none of it, and a kill at most the last
second. If it's damaged or can't be saved, the daemon warns on standard error and serves anyway.

The daemon takes these names in that folder, so keep your own files clear of them:

| Name | What it's for | If a file of yours has that name |
|-|-|-|
| `history` | The saved history | It's moved, unchanged, and a warning says where. If it can't be, it's left alone and no history is saved |
| `history.moved.1`, `.2` and so on | Where such a file is moved to | The next name is used |
| `history.new`, `.history.new.*.saving~` | A history that's being written | **It's overwritten or removed** |
| `history.lock` | Keeps out a second daemon | It's locked, and left as it is |
| `socket` | The socket, if it's in that folder | The daemon doesn't start |

## The socket
It's named `socket`, and is in `$BOARD_DIR`, or else `$XDG_RUNTIME_DIR/progress-board`, or else
`~/.local/state/progress-board`. Only the daemon's user and root may use it. Send a line of JSON for
each request, and read a line for each reply:

    {"type":"report","task":"linux","parent":"release/build","weight":2,"total":60,"done":12}
    {"type":"ok"}
    {"type":"history","task":"job/ship"}
    {"type":"history","tasks":[{"task":"job/ship","usual_seconds":2.003587,"runs":2}]}
    {"type":"history","task":"job","clear":true}
    {"type":"ok"}

Replies come in order. A client that leaves one waiting for 30 seconds gets no more. Its reports are held
up meanwhile, but still count. The types and fields are those of the commands, and src/protocol.stet has
them all. A task belongs to the process that connected, unless the request has `"process":{"pid":123}`.

## What's proved
`stet prove` checks these for every input. The proofs take the kernel's answers, and the claims of Stet's
library, as true. The next section lists what they leave out. NOTES.md has the finer rules, and their known
limits.

- **No unit is counted twice.** An accepted report is merged once into the task that it names. Missing
  parents are added, and no other task changes. The board itself only refuses one that it has no room for.
  Two reports leave the same figures in either order, and the task just as far along. One that's sent twice
  in a row changes nothing the second time.
- **A parent is never complete before its children.** A task is complete exactly when it and everything
  below it have finished, apart from parents that never reported and only group others. Any other task's
  progress is the weighted mean of its children's and its own units', rounded down and kept below 100%.
- **A death is shown.** A status asks the kernel about the processes of every unfinished task in its
  branch. A task that's under way is abandoned exactly when its holder is dead, and one that's only
  planned exactly when all its planners are. It then has no estimate, and nor does anything above it.
- **A task only changes hands as NOTES.md says,** and goes to the process that the report speaks for.
  That's the one that the report names, unless the kernel says that it has died or is dying. But a `board`
  command may speak for the task's living holder, or plan a step for the living holder of the nearest task
  above that's under way. A connection's reports never go to a later process that has the same ID.
- **A stall is shown.** A status has every task of its branch, with that task's own figures. Each is
  running, waiting or stalled just when the rules say, and has the state that it has on the whole board.
- **`forget` removes its branch,** and nothing else but parents that never reported and are left empty.
  It frees all their room, and leaves history as it was. The board refuses it exactly when a task there is
  under way and its holder is alive. So it can remove a task that's only planned, or one that a helper took
  over from a living script before the helper ended.
- **A run is learned once at most,** under its own path, and never unless each holder was alive when the
  task was taken over or finished. A path keeps its last five runs, and its usual time is their median.
  Learning may drop another path, but never changes its runs. Clearing history leaves the board as it was.
- **Each task's estimate is calculated by the rules,** given its children's estimates and how long they've
  run. A parent's is never shorter than a child's, however many workers it has. A scan before a first total
  is never part of a pace if nothing was counted, and a repeated report never restarts a pace, unless it
  takes the task over. A pace or a guess of over about 36,000 years is ignored, and a sum stops there.
- **No request can crash the daemon while it's being answered,** however malformed it is or huge its
  figures. That leaves out running out of memory or stack, though the tree is at most 32 deep. A request
  that's refused changes nothing, and nor does a status or a listing of history.
- **Other users are kept out.** No request is answered unless the kernel says that it's from the daemon's
  user or root. Unless it's run by root, a command only sends its request to its own user's daemon.
- **Replies stay in step.** Once one is lost, the daemon ends its side of that connection, and sends
  nothing more on it.
- **The history's file is checked before it's changed,** whether it's being replaced or added to.

## What's only tested
These parts have tests, and no proof:
- Reading the command line, choosing what to do from a request's type, and splitting a path into names.
- Finding the script that ran `board`, and that a zombie counts as dead.
- Telling a holder's subshells from other processes, with the exceptions that are given above and in NOTES.md.
- That a status shows the results of the estimates' calculations, and how long a branch or a task's own
  units have been running. Rough estimates are guessed from those times.
- Which task is named as the holdup, and that a waiting branch is passed over while a sibling works.
- That the headline shows a stall, which of a task's planners is named, and when a task is overdue.
- That the daemon finds a living holder alive, and so does learn its run.
- Finding a path's runs in the history, which goes by the path's SHA-256.
- Which paths are listed or cleared, and that one is only dropped to make room in a full history.
- Saving and loading history, and the checks that tell a user's file from a history and move it aside.
- The JSON and the text that's printed, and the exit codes.
- That a slow or rude client holds up neither the others nor a shutdown. NOTES.md says where that ends.

src/rules.tests sends generated sequences of requests to the service, and compares every status with a plain
model in src/model.tests. src/subshells.tests does the like for families of processes that fork, run
programs and end. The tests in src/scenes run the daemon and its commands on a simulated machine, whose disk
may be slow, full or failing. The scripts in test/ use real processes that are stopped, killed, adopted or
left as zombies, subshells of sh and bash, rude and concurrent clients, a board of 100,000 tasks and a
history of as many paths. Other users and other PID namespaces are only simulated.

Outside the answering of a request, what isn't proved safe is checked at run time. If a bug made such a
check fail as a connection is read or its reply is written, only that connection would end. In a client,
only that command would. In loading or saving history, the daemon would. The board is lost whenever the
daemon ends, as it does if it's killed or runs out of memory.
