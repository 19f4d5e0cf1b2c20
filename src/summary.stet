// Works out how each branch of the board stands.
import json { Json }
import ./board { Node }
import ./task { Task, Units, Weight }

pub const whole = 1_000_000

// The share of a branch that's done, always rounded down.
pub type Millionths = Int where 0 <= it <= whole

pub type State = planned | running | complete

// How a task stands, together with everything below it.
pub type Summary {
  pub readonly name: Text,
  pub readonly state: State,
  pub readonly weight: Weight,
  pub readonly millionths: Millionths,
  pub readonly done: Units,
  pub readonly total: Units?,
  pub readonly children: List<Summary>,
}
  // A parent is never complete while a child isn't, and only what's complete is at 100%.
  claim if @state is :complete {
    every child in @children { child.state is :complete }
  }
  claim (@millionths == whole) == (@state is :complete)

pub Summary is Json

// True if every task in the branch has reported that it's finished. An implied one only groups its
// children, and so needs no report.
spec fn is_all_finished(node: Node) -> Bool {
  (node.task.stage is :finished or (node.task.stage is :implied and node.children.size > 0))
    and every _, child in node.children { is_all_finished(child) }
}

pub fn summarize(name: Str, node: Node) -> Summary {
  claim (result.state is :complete) == is_all_finished(node)

  var children = List<Summary>()
  for child_name, child in node.children { children.push(summarize(child_name, child)) }

  task = node.task
  state = state_of(task, children)
  Summary {
    name,
    state,
    weight: task.weight else 1,
    millionths: if state is :complete { whole } else { min(progress(task, children), whole - 1) },
    done: task.done,
    total: task.total,
    children,
  }
}

fn state_of(task: Task, children: [Summary]) -> State {
  has_no_work_left = task.stage is :finished or (task.stage is :implied and children.size > 0)
  if has_no_work_left and children.all(child => child.state is :complete) { return :complete }
  has_begun =
    task.stage is :started | :finished or children.any(child => child.state is not :planned)
  if has_begun { :running } else { :planned }
}

// The weighted mean of the children's progress. Units that the task counts itself join them as one
// more part, of weight 1.
fn progress(task: Task, children: [Summary]) -> Millionths {
  var weights: i128 = 0, weighted: i128 = 0
  if task.has_units() {
    weights = 1
    weighted = own_progress(task)
  }

  for child in children {
    weights += child.weight
    weighted += i128(child.weight) * child.millionths
  }

  if weights == 0 { 0 } else { Int(weighted / weights) }
}

fn own_progress(task: Task) -> Millionths {
  if task.stage is :finished { return whole }
  total = task.total else return 0
  if task.done == 0 { return 0 }
  task.done.mul_div(whole, max(total, task.done), :floor) else panic("a share fits in an Int")
}
