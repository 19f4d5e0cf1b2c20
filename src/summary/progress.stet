// How much of a branch is done.
part of summary

pub const whole = 1_000_000

// The share of a branch that's done, always rounded down.
pub type Millionths = Int where 0 <= it <= whole

// The weighted mean of the children's progress. Units that the task counts itself join them as one
// more part, of weight 1.
fn progress(task: Task, children: [Summary]) -> Millionths {
  proved require children.size <= 1 << 32  // A Map holds no more.
  claim never panics
  claim result == weighted_mean(task, children)

  // No weights can put a parent ahead of all its parts, or behind them all.
  claim every mark: Millionths {
    if own_share(task) <= mark and children.all(child => child.millionths <= mark) {
      result <= mark
    }
  }

  claim every mark: Millionths {
    if (not task.has_units() or own_share(task) >= mark)
        and children.size > 0
        and children.all(child => child.millionths >= mark) {
      result >= mark
    }
  }

  var weights: i128 = 0, weighted: i128 = 0
  if task.has_units() {
    weights = 1
    weighted = own_progress(task)
  }

  for at, child in children {
    invariant 0 <= weights <= 1 + at * Int.max_value() and 0 <= weighted <= weights * whole

    weights += child.weight
    weighted += i128(child.weight) * child.millionths
  }

  if weights == 0 { 0 } else { Int(weighted / weights) }
}

fn own_progress(task: Task) -> Millionths {
  claim result == own_share(task)

  if task.stage is :finished { return whole }
  total = task.total else return 0
  if task.done == 0 { return 0 }
  task.done.mul_div(whole, max(total, task.done), :floor) else panic("a share fits in an Int")
}

// The rest of this file is only for the claims, and is never run.

// The weighted mean of the children's progress, and of any units of the task's own.
spec fn weighted_mean(task: Task, children: [Summary]) -> Int {
  own_weight = if task.total is not none or task.done > 0 { 1 } else { 0 }
  weights = own_weight + children.sum(child => child.weight)
  weighted = own_weight * own_share(task) + children.sum(child => child.weight * child.millionths)
  if weights == 0 { 0 } else { weighted / weights }
}

spec fn own_share(task: Task) -> Int {
  if task.stage is :finished { return whole }
  total = task.total else return 0
  if task.done == 0 { 0 } else if task.done >= total { whole } else { task.done * whole / total }
}
