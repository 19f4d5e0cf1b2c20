// Runs generated histories on the board and on a plain list of the reports, and checks the rules in
// NOTES.md on every branch after each step.
import ./helpers { Bench }
import ./holdup { find_holdup }
import ./summary { Summary, whole }
import ./task { Report }

table Place | path: Str {
  a         | "a"
  a_b       | "a/b"
  a_c       | "a/c"
  a_b_d     | "a/b/d"
  a_b_e     | "a/b/e"
  f         | "f"
}

type Small = Int where 1 <= it <= 9
type Kind = plan | report | finish
data Sent { place: Place, kind: Kind, weight: Small?, total: Small?, done: Small? }
type Step = send(Sent) | count(Place) | resend(u8) | wait(Small) | kill(Place)

// Each task has a process of its own here. task.tests covers how a task changes hands.
data Model { sent: List<Sent> = [], dead: List<Place> = [] }

fn Model.reports(self, path: Str) -> List<Sent> { @sent.filter(sent => sent.place.path == path) }
fn Model.done(self, path: Str) -> Int { @reports(path).filter_map(sent => sent.done).max() else 0 }

// The tasks at or below `path` that have reported, but haven't finished.
fn Model.unfinished(self, path: Str) -> List<Place> {
  Place.all.filter(place => {
    reports = @reports(place.path)
    is_inside = path.is_empty() or "{place.path}/".starts_with("{path}/")
    is_inside and not reports.is_empty() and not reports.any(sent => sent.kind is :finish)
  })
}

fn deliver(edit bench: Bench, edit model: Model, sent: Sent) {
  bench.switch_to(Int(sent.place) + 1)
  report = Report {
    stage: match sent.kind {
      :plan => :planned
      :report => :started
      :finish => :finished
    },
    weight: sent.weight,
    total: sent.total,
    done: sent.done else 0,
  }

  bench.send(sent.place.path, report)
  model.sent.push(sent)
}

fn longest_estimate(summary: Summary) -> Duration {
  var longest = summary.estimate?.left else 0s
  for child in summary.children { longest = max(longest, longest_estimate(child)) }
  longest
}

fn check(summary: Summary, path: Str, model: Model) {
  unfinished = model.unfinished(path)
  abandoned = unfinished.filter(place => model.dead.has(place))
  expect (summary.state is :complete) == unfinished.is_empty()
  expect (summary.millionths == whole) == unfinished.is_empty()
  expect summary.done == model.done(path)
  expect summary.total == model.reports(path).filter_map(sent => sent.total).max()
  expect (summary.state is :abandoned) == abandoned.any(place => place.path == path)
  if summary.estimate is some(estimate) {
    expect abandoned.is_empty() and estimate.left == longest_estimate(summary)
  }

  // There's always an unfinished task to blame, and it's an abandoned one if there is one.
  holdup = find_holdup(summary, path)
  suspects = if abandoned.is_empty() { unfinished } else { abandoned }
  expect if holdup is some(found) {
    suspects.any(place => place.path == found.task)
  } else {
    suspects.is_empty()
  }

  for child in summary.children { check(child, "{path}/{child.name}".trim_prefix("/"), model) }
}

test "the rules hold after any history" (first: Sent, steps: List<Step>) {
  var bench = Bench.new(), model = Model {}
  deliver(edit bench, edit model, first)
  for step in steps {
    match step {
      :send(sent) => deliver(edit bench, edit model, sent)
      :count(place) => {
        bench.wait(2s)
        done = Small.of(model.done(place.path) + 1)
        deliver(edit bench, edit model, Sent { place, kind: :report, weight: none, total: 9, done })
      }
      :resend(number) => deliver(edit bench, edit model, model.sent[Int(number) % model.sent.size])
      :wait(time) => bench.wait(5s * time)
      :kill(place) => model.dead.push(place)
    }

    for place in model.dead { bench.kill(Int(place) + 1) }
    check(bench.overall(), "", model)
  }
}
