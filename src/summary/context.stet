// Whether a branch that's between steps is waiting or stalled, which depends on what's around it.
part of summary

// How a branch's place on the board decides its state, if it's between steps.
pub type Context =
  | root
  | watched  // Silence stalls it. It's at the top level, or its parent has hung between steps.
  | in_line  // It's waiting its turn.

// The context of the branch that `names` leads to from `node`.
pub fn Context.below(self, node: Node, names: [Text], conditions: Conditions) -> Context {
  claim never panics except ["deep recursion"]
  claim if names.is_empty() { result == self }
  claim if node_at(node, names) is not none {
    (result is :root) == (self is :root and names.is_empty())
      and if self is :root and names.size == 1 { result is :watched }
  }

  // It's the context that the branch has in a summary of all of `node`.
  claim every summary: Summary {
    if shows(summary, node, self, conditions) and node_at(node, names) is some(branch) {
      shows_at(summary, names, branch, result, conditions)
    }
  }

  [name, ..] = names else return self
  child = node.children.get(name) else return self
  @inside(node, conditions).below(child, names[1..], conditions)
}

// The context of a branch's children.
fn Context.inside(self, node: Node, conditions: Conditions) -> Context {
  claim result is not :root
  claim if self is :in_line and node.task.stage is not :started { result is :in_line }

  // Only the top level never waits.
  claim if self is :root { result is :watched }

  // Below it, a branch that's between steps is stalled exactly when its parent is stalled and none
  // of its siblings has anything under way.
  claim every _, child in node.children {
    if self is not :root and is_between_steps(child, conditions.alive) {
      true_state(child, result, conditions)
        == if has_hung(node, self, conditions) { :stalled } else { :waiting }
    }
  }

  if self is :root { return :watched }

  // Either this branch is waiting too, or one of its children is at work.
  if self is :in_line and node.task.stage is not :started { return :in_line }
  if node.children.any((_, child) => is_under_way(child)) { return :in_line }
  if is_silent(node, conditions) { :watched } else { :in_line }
}

fn is_under_way(node: Node) -> Bool {
  claim never panics except ["deep recursion"]
  claim result == has_any_under_way(node)

  node.task.stage is :started or node.children.any((_, child) => is_under_way(child))
}

// True if the branch has had no news for too long, and no death explains that.
fn is_silent(node: Node, conditions: Conditions) -> Bool {
  claim never panics except ["deep recursion"]
  claim result
    == not (has_news_within(node, conditions.now, conditions.stall_after)
      or has_lost_any_process(node, conditions.alive))

  has_news =
    node.task.changed_at is some(moment) and conditions.now - moment < conditions.stall_after
  not has_news
    and not is_abandoned(node.task, conditions.alive)
    and node.children.all((_, child) => is_silent(child, conditions))
}

// The rest of this file is only for the claims, and is never run.

spec fn has_hung(node: Node, context: Context, conditions: Conditions) -> Bool {
  true_state(node, context, conditions) is :stalled
    and every _, child in node.children { not has_any_under_way(child) }
}

// True if the summary has a branch at `names` that shows `node` in this context.
spec fn shows_at(
  summary: Summary,
  names: [Text],
  node: Node,
  context: Context,
  conditions: Conditions,
) -> Bool {
  decreases names.size

  if names.size == 0 { return shows(summary, node, context, conditions) }
  any child in summary.children {
    child.name == names[0] and shows_at(child, names[1..], node, context, conditions)
  }
}
