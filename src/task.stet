// What's known about one task, merged from its reports.
//
// Every figure in a report is a running total, and merging keeps the largest. That's what makes a
// repeated or late report harmless.

pub type Units = Int where 0 <= it, "can't be negative"
pub type Weight = Int where 1 <= it, "has to be at least 1"

// How far a task has got. It only ever moves down this list.
pub type Stage =
  | implied  // It was only named as another task's parent.
  | planned
  | started
  | finished

pub data Report { stage: Stage, weight: Weight? = none, total: Units? = none, done: Units = 0 }

pub type Task {
  pub readonly stage: Stage = :implied,
  pub readonly weight: Weight? = none,
  pub readonly total: Units? = none,
  pub readonly done: Units = 0,
}

pub fn Task.new() -> Task { Task {} }

// False for a task that only starts and finishes, or only groups others.
pub fn Task.has_units(self) -> Bool { @total is not none or @done > 0 }

fn larger(known: Int?, reported: Int?) -> Int? {
  first = known else return reported
  max(first, reported else first)
}

pub fn Task.merge(edit self, report: Report) {
  // The count is the largest that any one report gave, so it's never a sum.
  claim @done == max(old @done, report.done)
  claim (@stage is :finished) == (old @stage is :finished or report.stage is :finished)

  if Int(report.stage) > Int(@stage) { @stage = report.stage }
  @weight = larger(@weight, report.weight)
  @total = larger(@total, report.total)
  @done = max(@done, report.done)
}

fn Task.has_same_figures(self, other: Task) -> Bool {
  @stage == other.stage
    and @weight == other.weight
    and @total == other.total
    and @done == other.done
}

// Two reports leave the same figures in either order, and however often they come.
pub fn order_and_repeats_are_harmless(task: Task, first: Report, second: Report) -> Bool {
  claim result

  var in_order = copy task, jumbled = copy task
  in_order.merge(first)
  in_order.merge(second)
  jumbled.merge(second)
  jumbled.merge(first)
  jumbled.merge(second)
  jumbled.merge(first)
  in_order.has_same_figures(jumbled)
}
