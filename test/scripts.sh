#!/bin/sh
# Drives the built program, $PROGRAM, from real nested scripts, some of which are stopped or killed.
set -eu

export BOARD_DIR="$PWD/run"
unset BOARD_PARENT
board() { "$PROGRAM" "$@"; }

children=
trap 'kill -KILL $children 2> /dev/null || true' EXIT

# Waits until the status matches a pattern.
await() {
  for _ in $(seq 200); do
    if board status > shown 2>&1 && grep -q -- "$1" shown; then return; fi
    sleep 0.1
  done
  echo "expected '$1' in: $(cat shown)"
  exit 1
}

refute() {
  if grep -q -- "$1" shown; then echo "didn't expect '$1' in: $(cat shown)"; exit 1; fi
}

"$PROGRAM" serve --stall-after 3s &
daemon=$!
children=$daemon
await 'No tasks'
[ "$(stat -c %a run)" = 700 ]

# Counts slowly until the file go exists.
cat > worker.sh <<'END'
set -e
count=0
until [ -e go ] || [ $count = 600 ]; do
  "$PROGRAM" report "$1" --done $count
  count=$((count + 1))
  sleep 0.1
done
"$PROGRAM" finish "$1"
END

start_worker() {
  BOARD_PARENT=release/build sh worker.sh "$1" &
  children="$children $!"
}

board report release
board plan release/build/linux --weight 3
start_worker linux
linux=$!
start_worker mac
mac=$!
await "mac .*/?"
await 'no estimate'

# The totals come late, and from the parent.
board plan release/build/linux --total 1000000
board plan release/build/mac --total 1000
await "Held up by release/build/linux: it will finish last (pid $linux)"
await 'finishing at'

# A stopped process is alive, and so only stalls.
kill -STOP $mac
await "Held up by release/build/mac: stalled .*(pid $mac)"
refute ABANDONED

# A parent that finishes early isn't complete.
board finish release
kill -KILL $mac
await "Held up by release/build/mac: abandoned"
refute 'finishing at'
refute 'complete'
board status release/build/linux | grep -q 'finishing at'

start_worker mac
await 'finishing at'
touch go
await '100.0% done, all complete'

board forget release
await 'No tasks'

# A script that does little but report is mostly killed with a report on its way.
for round in $(seq 10); do
  sh -c 'for n in $(seq 9999); do "$PROGRAM" report busy$0 --done $n; done' $round &
  busy=$!
  children="$children $busy"
  await "busy$round .*/?"
  kill -KILL $busy
  sleep 0.2
  await "busy$round .*ABANDONED"
done

# A command may give up on a slow daemon, and leave its report behind. Its script is still alive.
kill -STOP $daemon
"$PROGRAM" report patient &
command=$!
sleep 1
kill $command
wait $command || true
kill -CONT $daemon
await 'patient '
refute 'patient .*ABANDONED'

# A zombie is dead. This one's parent becomes a sleep, which never waits for it.
sh -c '( "$PROGRAM" report zombie; sleep 0.5; exit ) & exec sleep 60' &
children="$children $!"
await 'zombie .*ABANDONED'
zombie=$(board status zombie | sed -n 's/.*(pid \([0-9]*\)).*/\1/p')
grep -q 'State:.Z' "/proc/$zombie/status"

kill -TERM $daemon
wait $daemon
code=0
board status 2> shown || code=$?
[ $code = 3 ]
