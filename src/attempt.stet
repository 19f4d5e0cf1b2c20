// How far a task's present holder has got, and how fast it's going.
import ./pace { Pace, Sample }
import ./task { Units }

pub type Attempt {
  pub readonly done: Units = 0,  // the holder's own count, which for a retry starts low
  pub readonly is_catching_up: Bool = false,  // A retry is redoing units that were already counted.
  pub readonly pace: Pace? = none,
}

pub fn Attempt.new() -> Attempt { Attempt {} }

// A new holder's count starts afresh. It's behind until it reaches what earlier ones counted.
pub fn Attempt.change_hands(edit self, was_under_way: Bool) {
  @done = 0
  @is_catching_up = was_under_way
}

// Takes a count from the holder. `task_done` is the largest that anyone has given.
pub fn Attempt.count(edit self, done: Units, task_done: Units) {
  @done = max(@done, done)
  if @done == task_done { @is_catching_up = false }
}

// Brings the pace up to date. It goes by the task's count, or by a retry's own until it catches up.
pub fn Attempt.measure(edit self, task_done: Units, now: MonotonicTime, restarts_pace: Bool) {
  sample = Sample { at: now, done: if @is_catching_up { @done } else { task_done } }
  if @is_catching_up and @done == 0 {
    @pace = none  // Until a retry gives a count, there's no telling whether it has resumed.
  } else if not restarts_pace and edit @pace is some(pace) {
    pace.add(sample)
  } else {
    @pace = Pace.new(sample)
  }
}
