// What a task's usual time says about the run that it's in now.
import ./history { History }
import ./task { Task }

pub data Usual {
  time: Duration,
  elapsed: Duration?,  // how long it has been under way, or none if it's only planned
}

// Returns none for a task that has finished, only groups others, or has no runs.
pub fn Usual.of(task: Task, history: History, now: MonotonicTime) -> Usual? {
  claim result?.time
    == if task.stage is :planned | :started and task.key is some(key) {
      history.usual_time(key)
    } else {
      none
    }

  claim if result is some(usual) {
    usual.elapsed == if task.started_at is some(start) { now - start } else { none }
  }

  if not task.is_open() { return none }
  Usual {
    time: try history.usual_time(try task.key),
    elapsed: if task.started_at is some(start) { now - start } else { none },
  }
}

pub fn Usual.is_overdue(self) -> Bool { @elapsed is some(elapsed) and elapsed > @time }

// Returns none from twice the usual time on, when this run is plainly not a usual one.
pub fn Usual.time_left(self) -> Duration? {
  claim (result is none) == (@elapsed is some(elapsed) and elapsed.micros() >= 2 * @time.micros())
  claim if result is some(left) and (@elapsed else 0s) >= 0s {
    left.micros() == max(@time.micros() - (@elapsed else 0s).micros(), 0)
  }

  if @elapsed is some(elapsed) and elapsed - @time >= @time { return none }
  max(@time - (@elapsed else 0s), 0s)
}
