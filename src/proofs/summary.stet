// Lemmas about summaries.
part of summary

// Only a branch that's between steps is shown differently for its place on the board.
pub proof fn shows_when_watched(summary: Summary, node: Node, conditions: Conditions) {
  require shows(summary, node, :in_line, conditions)
  require not is_between_steps(node, conditions.alive)
  claim shows(summary, node, :watched, conditions)

  entries = node.children.entry_list()
  if Context.in_line.inside(node, conditions) != Context.watched.inside(node, conditions) {
    prove every at, child in summary.children {
      shows(child, entries[at].value, :watched, conditions)
    } by {
      shows_when_watched(child, entries[at].value, conditions)
    }
  }
}
