// Lemmas about the tree of tasks.
part of board

// The prover can follow a sum through the edits of a Map.
proof fn tasks_below_is_a_sum(node: Node) {
  about tasks_below
  claim tasks_below(node) == node.children.entry_list().sum(child => 1 + tasks_below(child.value))

  tasks_in_first_is_a_sum(node, node.children.size)
}

proof fn tasks_in_first_is_a_sum(node: Node, branches: Int) {
  require 0 <= branches <= node.children.size
  claim tasks_in_first(node, branches)
    == node.children.entry_list()[..branches].sum(child => 1 + tasks_below(child.value))
}

// A task's ancestors all exist, and if it's live work, they hold live work.
proof fn is_inside_branch(node: Node, names: [Text], other: [Text], alive: Set<ProcessId>) {
  require names.is_prefix_of(other)
  decreases other.size
  claim if task_at(node, other) is some(task) {
    node_at(node, names) is some(branch)
      and (not is_live_work(task, alive) or holds_live_work(branch, alive))
  }

  if other.size > 0 and node.children.get(other[0]) is some(child) {
    is_inside_branch(child, if names.size > 0 { names[1..] } else { names }, other[1..], alive)
  }
}

pub proof fn depends_on_each_open_task(node: Node, names: [Text], process: ProcessId) {
  decreases names.size
  claim if task_at(node, names) is some(task) and task.relies_on(process) {
    depends_on(node, process)
  }

  if names.size > 0 and node.children.get(names[0]) is some(child) {
    depends_on_each_open_task(child, names[1..], process)
  }
}
