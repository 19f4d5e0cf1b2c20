# Notes

## Open questions about the spec
- **Is a task complete once its count reaches its total?** We say no. A total can still grow, and a
  script can crash after its last unit, so a task has to say that it has finished.
- **Can a total or a weight be corrected downward?** We say no. Reports carry no sequence number, so
  a smaller figure can't be told from an old one that came late.
- **Should the board outlive the daemon?** We say no. It's kept in memory only.

## Rules that must always hold
1. A parent is never shown as complete, or at 100%, while anything below it is unfinished.
2. A report that's repeated or comes late never counts units twice, and never takes any back.
3. A task whose process died is shown as abandoned, and one whose process is alive never is.
4. No finishing time is offered for anything that an abandoned task blocks.
5. A parent is never expected to finish before one of its children.
6. A bad or slow client can't spoil the board or hold up the others, and other users can't use it.
