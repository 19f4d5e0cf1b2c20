# Notes

## Rules that must always hold
The limits at the end, and the warnings in README.md, have the known exceptions.

1. A parent is never shown as complete, or at 100%, while anything below it is unfinished. So a waiting
   branch is never complete, and nor is anything above it.
2. A report that's repeated or comes late never counts units twice, and never takes any back. Reports leave
   the same figures, including the number of workers, in any order and however they repeat.
3. A task whose process died is shown as abandoned, and one whose process is alive never is. When a
   subshell speaks for a living holder, its ending never abandons the task, and the holder's death still does.
4. No finishing time is offered for anything that an abandoned task blocks, or that's only planned.
5. A parent is never expected to finish before one of its children. No number of workers brings it below
   a child, a child whose time is only guessed, or its own units.
6. A bad or slow client can't spoil the board or hold up the others, and other users can't use it.
7. An unfinished job that has begun and then goes wholly quiet is shown as stalled, unless something in
   it is abandoned, and one of its tasks is named. That's at the latest once both the stall limit and
   twice its quiet steps' usual times have passed.
8. A run is learned once at most, however reports repeat, and never if its process died partway.
9. Neither history nor a number of workers ever changes a percentage, completes a task, or gives a
   finishing time to blocked work.
10. The time before a task's first total never slows its pace, unless it was already counting. Repeating
    a report never restarts a pace, unless it takes the task back from another process.
11. The daemon never overwrites a file named `history` that isn't empty and doesn't begin as its own do.

## Other rules
These are the ones that neither SPEC.md nor README.md gives.

**Progress**
- Progress can fall when a total grows or a child appears, and a late child reopens a complete parent.
- A count at or past its total shows as 99.9%, and a task with no total is at 0% until it finishes.
- Units that a parent counts itself weigh as much as one more child of weight 1.
- `plan` or `report` on a finished task doesn't reopen it. It prints a warning, and exits with 0.
- A report that comes after `forget` starts the task afresh.
- A script can drop a step that it planned by forgetting it. Its parent can then be complete without it.

**Changing hands**
- `plan` never takes a task from a process that's working on it.
- A younger process takes a task over by reporting on it. An older one has to raise the count: once if
  it was the last to hold the task, and otherwise twice since the task last changed hands. So if a script
  redoes a dead child's step itself, the step stays abandoned until then, or until it's finished.
  Forgetting the task first avoids that.
- A process that takes a task over without raising its count is a retry. So is one that takes a task back
  by sending its old report again, since that can't be told from starting again.
- A retry's count only shows once it passes the earlier one, unless the task was forgotten first.
- An abandoned task stops blocking when it's taken over, finished by anyone, or forgotten.

**Processes**
- A zombie is dead, and a stopped process is alive. A reused process ID doesn't revive a task.
- A subshell is a copy of a process, or of one of its subshells, that hasn't run a program of its own. One
  that outlives the holder is a process like any other, and gets the task by reporting on it.
- A `plan` of a step that has no holder looks no further up than the nearest task that's under way. If it
  speaks for that task's holder, the holder becomes the planner.
- A `board` command speaks for the script that ran it, even if either dies before the daemon reads the
  report. So a command that gave up waiting may still count.
- `--pid` is an ID in the daemon's PID namespace. Without it, a report from outside that is refused.

**A task's pace**
- A pace comes from the task's last one to two minutes of counts, and needs a second's worth. A longer gap
  between counts is part of it until a minute after the gap ends. A count past the total gives no pace.
- The task has as long left as its remaining units take at that pace. Between counts that runs down, by at
  most one unit's time.
- When a late total starts a pace again, as even a `plan` can, the pace starts from any count that comes
  with that total. The task's run doesn't start again.
- A retry gets a pace of its own. Until it catches up, the estimate goes by its own count, starting from
  the first that's above 0.

**Estimates**
- An estimate covers only the tasks that are known.
- A task with no children goes by its pace if it has one, and else by its usual time, even if it's only
  planned. It makes no use of a number of workers.
- By its usual time, a task has all of that left until its first `report`. That then runs down with the
  clock, to zero, and is zero once it has finished. A retry doesn't start it again.
- A parent's parts are its children, and any units that it counts itself. Unless it has a number of workers,
  those that have begun are taken to run side by side, even if they're waiting, and the planned ones follow.
- Workers share all the parts' time, even if more children than that are under way. The number is for that
  task's own children. It isn't passed down, or kept in history.
- A part with no estimate is guessed from its weight and its siblings' times, whether those are measured or
  usual. It can't be if there's nothing to guess from, or once it outlasts the guess.
- A parent, begun or not, takes the longer of what its usual time leaves and what its parts give. It's rough
  just if a part is guessed or rough, and the parts aren't the shorter.
- If a part can be neither timed nor guessed, a parent that has begun has no estimate. For one that hasn't,
  the parts give their longest known time, as a rough one.

**Stalls**
- News is a later stage, a larger figure, a new planner, a change of hands, or a retry's own count
  rising. A finished task has no more news.
- A step is expected to be quiet if it's under way with a usual time, and has no children, total or count.
  Nothing above it is stalled meanwhile.
- A branch that's complete, or has an abandoned task, is neither stalled nor waiting.
- A waiting branch keeps its progress and its estimate. A stalled one keeps its estimate too, which is shown
  as "if the stall ends now".

**The holdup**
- The holdup is an abandoned task, or else the longest stall, or else the one that will finish last, by its
  pace or its usual time.
- Among abandoned tasks, one that had started comes before one that was only planned, and a child before
  its parent.
- If a stalled branch has nothing under way, its next planned task is named, or the branch itself if that
  was planned.
- Nothing in a waiting branch is the holdup while a sibling has something under way. Otherwise it can
  be, by its next planned task, as "not started". If the branch was planned itself, that comes last.

**Usual times**
- A run starts at the first `report` that this daemon has had. It doesn't count if the `finish` came first.
  Nor does it if the kernel wouldn't say whether the holder lived, though the report still counts.
- Of two middle runs, the usual time is the longer. A parent that only groups others neither learns nor
  uses one.
- A task shows its usual time until its own `finish`, and can be overdue even if it's abandoned. From twice
  that time on, it's ignored for both stalls and estimates.

**History**
- Clearing takes the usual times from the tasks on the board at once. A run that's under way is still
  learned when it ends. Listing or clearing a branch that has no history isn't an error.
- With `--json`, an empty history is an empty list, and not "No history."
- A full history drops the path whose last run finished longest ago.
- Of a damaged history, the lines that are whole are kept, even if the file is then moved aside. If
  history can't be saved, the daemon warns once, and tries again every five seconds and when it stops.
- A file named `history` is moved aside unless it's empty or begins with the line `progress-board history
  1`. So is one whose start can't be read, and a link that leads out of the folder. That's checked at the
  start and at each save. A pipe or a broken link there is replaced, and a folder keeps history from being
  saved.

## Limits
These are besides the ones in README.md.

**Size and speed**
- The board holds 100,000 tasks, nested up to 32 deep. A name has up to 255 bytes and no control
  characters, and a request up to 64 KiB with its newline. A line that has no newline is dropped.
- Each `forget` looks at all of the task's siblings. Dropping half of 90,000 planned steps, one at a time,
  takes minutes.
- A full history of short paths takes about 30 MB. If all are 8 KB long, it takes 1 GB, and 2 seconds to
  load. Listing all of that takes 2.5 GB more, and holds up reports and saves for several seconds.
- Each request that lists or clears a branch's history looks at every path. With 90,000 paths, asking for
  each in turn takes over a minute, where listing them all at once takes 0.1 s.
- Connections aren't limited, since only the daemon's user and root can make them. But each unread
  status of a full board holds about 35 MB for up to 30 seconds, and 150 at once take 5 GB and delay a
  report by 9 seconds. If idle connections use up the hard limit on open files, other requests are
  refused.

**A status that misleads**
- A running job can pass for complete if it's run again without `forget`, or between unplanned steps of a
  parent that never reported.
- Estimates allow for no break or head start, beyond a retry's own pace. A retried step's time includes
  its time abandoned, which inflates the guesses for its siblings. A first attempt that reports 0 and
  then resumes at 90 is taken to have done 90 units, for up to two minutes.
- Finishing a later branch's step early, as when it's cached, can make the estimate too short. That branch
  has then begun, so it's timed as if it ran beside the one that's running.
- A branch that was planned itself, as by `plan --workers`, is named as the holdup when it stalls between
  steps, and the step that's due isn't.
- A forgotten child's news goes with it, so forgetting one that has just finished can stall its parent at
  once.
- A healthy retry can look stalled. If a script starts its own count again, it has no news until it passes
  the old one, and can't forget the task. A new process that redoes a step gets none of its usual time
  again, so it can show "about 0s left" as it starts, and stall before it's due.

**A living task that's shown as abandoned**
- A step that its script redoes after a child's death stays abandoned, if it has nothing to count, until
  it's finished. Meanwhile it can be forgotten.
- A helper that reports on a living script's task, as from `sh -c`, takes it over. When the helper ends,
  the task is abandoned, and can be forgotten while the script works.
- In `( ( … ) & )` or `>( … )`, a subshell is cut off from its parent, and is then known as a copy of its
  script by its stack's random address. That fails if the holder has since run `exec`, or is root's under
  another user's daemon. It also fails for a background step if the script adopts orphans itself, as
  process 1 of a container does. The subshell then takes the task over, against rule 3, unless it passes
  `--pid`.

**A death that's hidden**
- Another script's orphaned subshell passes for the holder's if the holder adopts it in the same session,
  or if addresses aren't random and the two match. Like the two cases in README.md, that goes against rules
  3 and 8: its crash shows as a stall at most, and the run can still be learned.
- A subshell that has died by the time its report is read speaks for nobody. Its figures still count.
- `--pid $$` isn't required, which leaves a gap. If a script dies in its command's first few
  milliseconds, the process that adopts the command can pass for the script. That takes a supervisor in
  the same session, or `setsid`, and a plan or a first report. The task then stalls and isn't abandoned,
  and one that has started has to be finished before it can be forgotten. From a PID namespace below the
  daemon's, the gap lasts until the daemon reads the report, and a command that gives up waiting there
  passes for a dead script's.
- A supervisor that passes for a killed subshell in that way can also take a task from its living holder,
  if it raises the count twice. The script's death then only shows as a stall. `--pid $$` avoids it.

**A run or a file that's lost**
- A run isn't learned if its holder sends `finish` and dies before the daemon reads that, since the
  daemon can't tell when it died. A script that waits for `board finish` never meets this.
- Nor is a run learned in `work & board report step --pid $!; wait; board finish step`, since its holder
  ends before the `finish`.
- Two daemons can't share a history. Two that have different `$XDG_RUNTIME_DIR`s, and no `$BOARD_DIR`,
  have separate boards but one history folder. The second reads the history, warns that it can't save,
  and keeps what it learns in memory, unless the first stops with the file unchanged.
- A power cut may lose more history than a kill does.
- A file that's put at `history` in the instant between the daemon's check and its save can still be lost.
