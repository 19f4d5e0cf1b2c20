# Reviews

## 2027-01-07, at 7e3da7e
I read all of the program, and ran the built one. I tried ten ways of looping in a subshell, threads, odd
process and task names, malformed requests, the largest figures, 32 levels, 99,000 tasks, 1,500 commands at
once, a stopped daemon, connections left idle for five minutes, and time zones. For history, I tried kills
under load, linked folders, and a file that's cut short, replaced or removed while in use. I found no
panic, no units counted twice, and no parent complete before its child. Other users and PID namespaces
can't be tried here.

### Bugs
**1. A living step is shown as abandoned, if it runs in the background and counts with `>( … )`.** In bash:
```bash
step() {
  board report copy --total 3
  for n in 1 2 3; do echo $n; sleep 0.3; done |
    tee >(while read n; do board report copy --done $n; done) >/dev/null
  sleep 1
  board status copy
  board finish copy
}
step &
wait
board history
```
- Right: `copy` is running at 3/3 with the step's pid, and its run is learned, as it is without the `&`.
  The loop is a subshell of the living holder, so rules 3 and 7 apply. The accepted limit is for
  `( ( … ) & )`, whose inner subshell loses its parent. This script has no such line.
- Seen: "99.9% done, and can't finish", ABANDONED with the loop's pid, and then "No history." A
  `board forget copy` before the `finish` isn't refused. `seq 3 > >(while …)` is shown as abandoned too.

**2. A branch that was planned itself, and stalls between steps, doesn't name its next step.** With
`serve --stall-after 1s`, in one living script:
```sh
board report ci; board plan ci/test --workers 2
board plan ci/test/1; board plan ci/test/2
board report ci/test/1; board finish ci/test/1
sleep 1.2; board status ci
```
- Right: "Held up by ci/test/2: stalled". NOTES.md says "If a stalled branch has nothing under way, its
  next planned task is named", and that a branch which was planned itself comes last.
- Seen: "Held up by ci/test: stalled for 1s". It names ci/test/2 just before the stall, and also during it
  if `plan ci/test` is left out. So giving a branch its workers by `plan` hides the step that's due.

**3. Dropping planned steps from a wide job takes minutes.** On one connection, plan j/case0 to j/case89999,
and then `forget` every second one, as a test runner might for the cases that it skips.
- Right: a few seconds. Planning all 90,000 took 3 s, the board holds 100,000, and NOTES.md offers `forget`
  as the way to drop a step.
- Seen: the 45,000 requests took 102 s. The answers were right.

### For the owner to decide
Each of these follows README.md or NOTES.md. I saw each, and it could hurt a user.
- **Planning in a piped loop blocks the job.** After `board report job` and
  `seq 2 | while read n; do board plan job/$n; done`, both steps are ABANDONED and the job "can't finish".
  Shards are often planned like this. Reporting once before the loop doesn't help, so it takes `--pid $$`.
- **Forgetting a finished child can stall its parent at once.** A script that reports `q`, and then runs,
  finishes and forgets q/1 to q/3 for 1 s each, sees "STALLED for 3s" right after the last `finish`.
- **A healthy retry can look stalled.** If a script counts to 15 and starts again from 1 itself, it's
  STALLED while it recounts, and `forget` is refused. A new process that redoes a step with a usual time
  gets none of that time again, so it can show "about 0s left" as it starts, and stall before it's due.
- **A helper's report ends a living script's protection.** After `board report h --total 4` and
  `sh -c 'board report h --done 1; :'`, h is ABANDONED, and `forget h` removes it while the script works.
- **A client that never reads its replies freezes its own progress for 30 s.** At 20 reports a second, the
  board stayed at 279/1000, and the client's own writes then blocked for about 15 s.
- **A file named `history` in `$BOARD_DIR` is overwritten with no copy kept,** even if it's the user's own.
  The warning only calls it damaged. A `history.new` there goes too. If `history` is a link out of the
  folder, it isn't read, and an empty history takes the link's place.
- **A job can read "100.0% done, all complete" while it's running:** after a restart of the daemon, when
  it's rerun without `forget`, or between unplanned steps of a parent that never reported. You've
  accepted these.

## 2027-01-07, second review, at 65bbb42
I read the program again, and ran the built one where the first review hadn't. The code is unchanged, so
that review's bugs are still open. I tried 21 ways of calling `board` in each of dash and bash, `make`,
scripts with no `#!` line, odd options and folders, a folder removed under a running daemon, clients that
leave without their replies, and a restart during a job. I checked the holdup and rule 5 in 26,000 steps of
random jobs. For history, I tried a limit on file size, and kills and stops just after loading a damaged
file of 100,000 paths, short or 8 KB long. I found no panic, and no history lost.

### Bugs
**1. A killed script isn't abandoned, and its run is learned, if bash ran it and it has no `#!` line.**
child.sh is executable and, like the README's scripts, has no such line:
```sh
board report build --done 1
kill -9 $$
```
In bash:
```bash
board report build --total 3
./child.sh
board status build
board finish build; board history
```
- Right: ABANDONED with the child's pid, and then "No history.", by SPEC.md and rules 3 and 10. The child
  is a younger script of its own, with its own `$$`, so it takes the task over. That's the answer if the
  caller is dash, or if child.sh begins with `#!/bin/bash`.
- Seen: "still running" with the caller's pid, and then `build  usually 0s  1 run`.

**2. A restart of the daemon during a task saves the tail of its run as a whole run.** With no history,
run this, and after 5 s stop the daemon with SIGTERM and start it again:
```sh
board report copy --total 20
for n in $(seq 20); do sleep 0.3; board report copy --total 20 --done $n || true; done
board finish copy
```
- Right: 6 s, or no run at all. README.md says that a run lasts from the first `report` to the first
  `finish`. It warns that a restart spoils the board, but not the history, which outlasts the job.
- Seen: `copy  usually 1s  1 run`, with no warning. The next run starts at "0/20  about 1s left", which
  isn't marked as rough, and is "overdue" at 4/20.

**3. Looking up each task's usual time in a large history takes over a minute.** On one connection, report
and finish j/case0 to j/case89999. Then send `history` for each, as a test runner might to order its cases.
- Right: a few seconds. Learning them all took 5 s, and listing them all at once took 0.1 s.
- Seen: 81 s. Clearing every second one took 31 s. The answers were right.

### For the owner to decide
Each of these follows README.md or NOTES.md, or isn't settled there. I saw each, and it could hurt a user.
- **A planned step's finishing time ignores all that comes before it.** With job/build abandoned,
  `status job` says "can't finish", but `status job/ship` says "about 2s left, finishing at 10:14:04" from
  its usual time. Rule 4 could be read to forbid that. It does the same while job/build is still running.
- **A total that's discovered late inflates the estimate.** Report `copy`, scan for 10 s, give
  `--total 100`, and count ten a second. At 10/100 it says "about 1m 40s left", not rough, with 9 s to go.
  The scan counts as part of the pace, though SPEC.md names late totals as a case to cope with.
- **Skipping a later step can halve the estimate.** job/build is running, job/test/lint and job/test/unit
  are planned, and build and unit usually take 4 s. Finishing lint early, as when it's cached, takes job
  from "about 9s left" to "about 5s left". job/test is then waiting, and is timed as if it ran beside build.
- **A task that's reported with `--pid $!` is never learned** in the usual form,
  `work & board report step --pid $!; wait; board finish step`, since its holder ends before the `finish`.
- **Capturing an error, or adding `|| true` in a Makefile, abandons a task at once.** In bash,
  `err=$(board report x 2>&1)` does, though it doesn't in dash or without the `2>&1`. In a recipe,
  `board report x` belongs to `make`, but with the README's `|| true` it belongs to a shell that then ends.
  README.md's advice on `--pid $$` names neither form.
- **A step that its script redoes after a child's death stays ABANDONED,** if it has nothing to count.
  After `sh -c 'board report w; :'; board report w`, the board "can't finish", and `forget w` isn't refused.
