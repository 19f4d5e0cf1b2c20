// What a task's usual time says about the run that it's in now.
import ./history { History }
import ./task { Task }

pub data Usual {
  time: Duration,
  elapsed: Duration?,  // how long it has been under way, or none if it's only planned
}

// Returns none for a task that has finished, only groups others, or has no runs.
pub fn Usual.of(task: Task, history: History, now: MonotonicTime) -> Usual? {
  if not task.is_open() { return none }
  Usual {
    time: try history.usual_time(try task.key),
    elapsed: if task.started_at is some(start) { now - start } else { none },
  }
}

pub fn Usual.is_overdue(self) -> Bool { @elapsed is some(elapsed) and elapsed > @time }

// Returns none from twice the usual time on, when this run is plainly not a usual one.
pub fn Usual.time_left(self) -> Duration? {
  elapsed = @elapsed else return @time
  if elapsed - @time >= @time { return none }
  max(@time - elapsed, 0s)
}
