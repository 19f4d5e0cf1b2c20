// Words a status or a history for a terminal.
import unicode
import zone { Zone }
import ./estimate { Estimate }
import ./holdup { Holdup }
import ./protocol { Listing, Status }
import ./summary { Millionths, Summary, whole }

const bar_width = 20

// Past this, the time of day alone could be misread.
const same_day = 12h

pub fn show(status: Status, now: Moment, local: Zone) -> Text {
  tree = status.tree
  is_whole_board = tree.name.is_empty()
  if is_whole_board and tree.children.is_empty() { return "No tasks.\n" }

  var text = "{percent(tree.millionths)} done, {forecast(status, now, local)}.\n"
  if status.holdup is some(holdup) { text.add("Held up by {holdup.task}: {explain(holdup)}.\n") }

  var rows = List<List<Text>>()
  if is_whole_board {
    for child in tree.children { add_rows(edit rows, child, 0) }
  } else {
    add_rows(edit rows, tree, 0)
  }

  text + "\n" + unicode.format_table(rows, [:left, :left, :right, :right])
}

pub fn show_history(listing: Listing) -> Text {
  if listing.tasks.is_empty() { return "No history.\n" }
  rows: List<List<Text>> = listing.tasks.map(each => [
    each.task,
    usually(each.usual_seconds),
    each.runs.with_noun("run", "runs"),
  ])
  unicode.format_table(rows, [:left, :left, :left])
}

// Unlike other lengths, this is to the nearest second however long it is.
fn usually(time: Duration) -> Text {
  rounded = (time + 500ms).round_down(1s)
  seconds = rounded.seconds()
  if rounded < 1h { return "usually {length(rounded)}" }
  "usually {seconds / 3600}h {seconds / 60 % 60}m {seconds % 60}s"
}

fn forecast(status: Status, now: Moment, local: Zone) -> Text {
  if status.tree.state is :complete { return "all complete" }
  if status.tree.state.cannot_finish() { return "and can't finish" }
  estimate = status.tree.estimate else return "no estimate"
  if status.tree.state is :planned { return "{time_left(estimate)} once it starts" }
  condition = if status.holdup?.reason is some(:stalled) { " if the stall ends now" } else { "" }
  "{time_left(estimate)}, finishing at {clock_time(now, estimate.left, local)}{condition}"
}

fn clock_time(now: Moment, left: Duration, local: Zone) -> Text {
  finish = now + left
  when = local.to_local(finish)
  date = if left < same_day { "" } else { " on {when.date}" }
  clock =
    "{when.time.hour.zero_pad(2)}:{when.time.minute.zero_pad(2)}:{when.time.second.zero_pad(2)}"
  "{clock} {local.offset_at(finish).name}{date}"
}

fn explain(holdup: Holdup) -> Text {
  reason: Text = match holdup.reason {
    :abandoned => "abandoned, its process died"
    :stalled => "stalled for {length(holdup.since_change)}"
    :unmeasured => "still running, with no pace to go by"
    :slowest => "it will finish last"
    :not_started => return "not started"
  }

  if holdup.pid is some(pid) { "{reason} (pid {pid})" } else { reason }
}

fn add_rows(edit rows: List<List<Text>>, summary: Summary, depth: Int) {
  rows.push([
    "  ".repeat(depth) + summary.name,
    bar(summary.millionths),
    percent(summary.millionths),
    units(summary),
    remark(summary) + usual_note(summary),
  ])
  for child in summary.children { add_rows(edit rows, child, depth + 1) }
}

fn bar(millionths: Millionths) -> Text {
  filled = millionths * bar_width / whole
  "[{"#".repeat(filled)}{".".repeat(bar_width - filled)}]"
}

// Rounds down, so that nothing unfinished reads as 100%.
fn percent(millionths: Millionths) -> Text {
  tenths = millionths * 1000 / whole
  "{tenths / 10}.{tenths % 10}%"
}

fn units(summary: Summary) -> Text {
  if summary.total is some(total) { return "{summary.done}/{total}" }
  if summary.done > 0 { "{summary.done}/?" } else { "" }
}

fn remark(summary: Summary) -> Text {
  match summary.state {
    :planned => "planned"
    :running => if summary.estimate is some(estimate) { time_left(estimate) } else { "running" }
    :waiting => "waiting"
    :stalled => "STALLED for {length(summary.since_change else panic("a stall has a length"))}"
    :abandoned => "ABANDONED"
    :blocked => "blocked"
    :complete => "complete"
  }
}

fn usual_note(summary: Summary) -> Text {
  usual = summary.usual else return ""
  " ({if summary.overdue is some(true) { "overdue, " } else { "" }}{usually(usual)})"
}

fn time_left(estimate: Estimate) -> Text {
  "{if estimate.is_rough { "very roughly" } else { "about" }} {length(estimate.left.round_up(1s))} left"
}

fn length(time: Duration) -> Text {
  seconds = time.seconds()
  if time < 1m { return "{seconds}s" }
  if time < 1h { return "{seconds / 60}m {seconds % 60}s" }
  minutes = seconds / 60
  if time < 24h { return "{minutes / 60}h {minutes % 60}m" }
  hours = minutes / 60
  "{hours / 24}d {hours % 24}h"
}
