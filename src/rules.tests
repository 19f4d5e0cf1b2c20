// Sends generated sequences of requests to the service and to a plain model, and checks the rules
// in README.md and NOTES.md on every branch after each step.
import json
import random
import unix { FakeMachine, FakeProcess, ProcessInfo }
import zone { Zone }
import ./display
import ./estimate { Estimate }
import ./holdup { Holdup }
import ./model { Kind, Message, Model, Place, below, longest, stall_after }
import ./peers { Sender }
import ./processes { ProcessId }
import ./protocol { Branch, HistoryQuery, Query, Reply, Request, Status, Update, UsualTime }
import ./service { Service }
import ./summary { Summary, whole }
import ./task { Units, Weight, Workers }

type Small = Int where 1 <= it <= 9
type Milliseconds = Int where 0 <= it <= 1_000_000_000
type ScriptPid = Int where 101 <= it <= 104

// Small figures meet each other often. The rest reach the limits of a count and of a time.
type Figure = small(Small) | zero | power_of_ten(Exponent) | largest | other(Units)
type Exponent = Int where 1 <= it <= 18

fn Figure.units(self) -> Units {
  match self {
    :small(units) => units
    :zero => 0
    :power_of_ten(exponent) => Int(10).pow(exponent)
    :largest => Int.max_value()
    :other(units) => units
  }
}

data Sent {
  place: Place,
  kind: Kind,
  pid: ScriptPid,
  weight: Figure?,
  total: Figure?,
  done: Figure?,
  workers: Figure? = none,
}

fn plain(place: Place, kind: Kind, pid: ScriptPid) -> Sent {
  Sent { place, kind, pid, weight: none, total: none, done: none }
}

type Step =
  | send(Sent)
  | count(Place, ScriptPid)
  | resend(u8)
  | wait(Small)
  | wait_ms(Milliseconds)
  | kill(ScriptPid)
  | restart(ScriptPid)  // A new process gets its ID.
  | forget(Place)
  | clear_history(Place)

// FakeClock ticks by itself in a long test, even if it's frozen. This only moves when it's told
// to.
shared type ManualClock { elapsed: Duration = 0s }

ManualClock is Clock {
  fn now(self) -> Moment { Moment.epoch() + @elapsed }
  fn monotonic(self) -> MonotonicTime { MonotonicTime.distant_past() + @elapsed }
  fn monotonic_micros(self) -> Int { @elapsed.micros() }
}

with Process = FakeProcess.new(), Machine = FakeMachine.new(), Clock = ManualClock {}

type Trial {
  service: Service = Service.new(stall_after),
  model: Model = Model {},
  sent: List<Sent> = [],
  processes_started: Int = 0,
}

fn Trial.ask(edit self, request: Request) -> Reply {
  @service.answer(json.encode(request), Sender { own: :hidden, parent: :hidden })
}

fn Trial.send(edit self, sent: Sent) {
  Sent { place, kind, pid, .. } = sent
  weight = Weight.of(sent.weight?.units() else 0)
  total = sent.total?.units()
  done = sent.done?.units() else 0
  workers = Workers.of(sent.workers?.units() else 0)
  process = @model.alive.filter(each => each.pid == pid).first()
  @model.send(place.path, Message { kind, process, weight, total, done, workers })
  @sent.push(sent)

  update = Update { task: place.path, process: :pid(pid), weight, total, done, workers }
  reply = @ask(match kind {
    :plan => :plan(update)
    :report => :report(update)
    :finish => :finish(update)
  })

  is_late = kind is not :finish and @model.log(place.path).has(:finish)
  expect if is_late { reply is :already_finished } else { reply is :ok }
}

fn Trial.wait(edit self, time: Duration) {
  Clock.elapsed += time
  @model.now += time
}

fn Trial.kill(edit self, pid: ScriptPid) {
  Machine.processes.swap_remove(pid)
  @model.alive.retain(process => process.pid != pid)
}

fn Trial.restart(edit self, pid: ScriptPid) {
  @kill(pid)
  @processes_started += 1
  start_time = @processes_started
  Machine.processes[pid] = ProcessInfo { name: "sh", parent: 1, memory: none, start_time }
  @model.alive.push(ProcessId { pid, start_time })
}

fn Trial.take_step(edit self, step: Step) {
  match step {
    :send(sent) => @send(sent)
    :count(place, pid) => {
      @wait(2s)
      done = Figure.other(@model.log(place.path).done().saturating_add(1))
      @send(Sent { ..plain(place, :report, pid), total: :small(9), done })
    }
    :resend(number) => if @sent.size > 0 { @send(@sent[Int(number) % @sent.size]) }
    :wait(time) => @wait(5s * time)
    :wait_ms(time) => @wait(1ms * time)
    :kill(pid) => @kill(pid)
    :restart(pid) => @restart(pid)
    :forget(place) => {
      reply = @ask(:forget(Branch { task: place.path }))
      is_allowed = @model.forget(place.path)
      expect if is_allowed { reply is :ok } else { reply is :refused(_) }
    }
    :clear_history(place) => {
      expect @ask(:history(HistoryQuery { task: place.path, clear: true })) is :ok
      @model.clear(place.path)
    }
  }
}

fn longest_estimate(summary: Summary) -> Duration {
  var found = summary.estimate?.left else 0s
  for child in summary.children { found = max(found, longest_estimate(child)) }
  found
}

fn levels(summary: Summary) -> Int { 1 + (summary.children.map(levels).max() else 0) }

fn stalled_branches(path: Str, model: Model) -> List<Text> {
  var found =
    model.children(path).keys().flat_map(name => stalled_branches(below(path, name), model))
  if model.is_stalled(path) { found.push(path) }
  found
}

fn has_stall(summary: Summary) -> Bool {
  summary.state is :stalled or summary.children.any(child => has_stall(child))
}

// estimate.tests has the estimates that are guessed from weights.
fn check_estimate(summary: Summary, path: Str, model: Model) {
  log = model.log(path)
  open = summary.children.filter(child => child.state is not :complete)
  var parts = open.map(child => (child.state is :planned, child.estimate?.left.float_seconds()))
  if log.has_units() and not log.has(:finish) {
    parts.push((not log.has(:report), log.seconds_left(model.now)))
  }

  timed = parts.filter(part => part.1 is not none)
  usual = model.left_by_usual_time(path)
  by_usual = usual.map(left => Estimate { left })
  if timed.size == parts.size and timed.size > 0 {
    side_by_side = timed.filter(part => not part.0).filter_map(part => part.1).max() else 0.0
    in_turn = timed.filter(part => part.0).filter_map(part => part.1).sum()
    var seconds = side_by_side + in_turn
    if summary.children.size > 0 and log.workers() is some(workers) {
      times = timed.filter_map(part => part.1)
      seconds = max(times.sum() / F64(workers), times.max() else 0.0)  // Rule 5 sets the floor.
    }

    seconds = min(seconds, longest.float_seconds())
    if summary.children.size > 0 and usual is some(left) {
      seconds = max(seconds, left.float_seconds())
    }

    // The program counts whole microseconds, and the model's floats have about 15 digits.
    expect summary.estimate is some(estimate)
      and (estimate.left.float_seconds() - seconds).abs() <= 1e-6 + seconds * 1e-14
      and (not estimate.is_rough or open.any(child => child.estimate?.is_rough == true))
  } else if parts.is_empty() or summary.children.is_empty() {
    expect summary.estimate == by_usual
  } else if timed.is_empty() and open.size == summary.children.size and not log.has(:finish) {
    expect summary.estimate == if summary.state is :planned { by_usual } else { none }
  } else if summary.estimate is some(estimate) {
    expect estimate == by_usual or (estimate.is_rough and estimate.left >= (usual else 0s))
  }
}

fn check(summary: Summary, path: Str, model: Model) {
  log = model.log(path)
  unfinished = model.unfinished(path)
  abandoned = unfinished.filter(each => not model.is_held(each))
  is_complete = unfinished.is_empty() and not model.tasks.is_empty()
  expect (summary.state is :complete) == is_complete
  expect (summary.millionths == whole) == is_complete
  expect summary.done == log.done() and summary.total == log.total()
  expect summary.workers == log.workers()
  expect summary.weight == (log.weight() else 1) and summary.pid == model.process(path)?.pid
  expect (summary.state is :abandoned) == abandoned.has(path)
  expect summary.state.cannot_finish() == (abandoned.size > 0)
  if summary.estimate is some(estimate) {
    expect abandoned.is_empty() and estimate.left == longest_estimate(summary)
  }

  // Each level rounds down, by up to a millionth. The rest is for the model's floats.
  shortfall = model.progress(path) * 1e6 - F64(summary.millionths)
  expect -0.001 < shortfall < F64(levels(summary)) + 0.001

  expect summary.since_change == model.silence(path) and summary.since_start == model.age(path)
  expect (summary.state is :stalled) == model.is_stalled(path)
  expect summary.usual == model.usual_time(path)
  expect summary.overdue == if model.is_overdue(path) { true } else { none }
  expect (summary.state is :waiting) == model.waits_its_turn(path)
  if abandoned.is_empty() and not is_complete {
    expect (summary.state is :planned) == (model.age(path) is none)
    check_estimate(summary, path, model)
  }

  expect Set.of(summary.children.map(child => child.name)) == model.children(path)
  for child in summary.children { check(child, below(path, child.name), model) }
}

// The client can read the reply, and its first line promises no more than the daemon did. Nobody
// knows when work will start, so only what has begun can have a clock time.
fn check_printed(status: Status, has_begun: Bool) {
  :status(received) = json.decode<Reply>(Reply.status(status).encode()) else panic("not a status")
  shown = display.show(received, Moment.epoch(), Zone.new_utc())
  headline = shown.cut('\n').0
  expect headline.starts_with("100.0%") == (status.tree.state is :complete)
  expect headline.contains("complete") == (status.tree.state is :complete)
  expect headline.contains("finishing at") == (status.tree.estimate is not none and has_begun)
  expect headline.contains(":") == headline.contains("finishing at")
  expect headline.ends_with(" left once it starts.")
    == (status.tree.estimate is not none and not has_begun)
  expect headline.contains("very roughly") == (status.tree.estimate?.is_rough == true)
  expect headline.contains("if the stall ends now")
    == (status.tree.estimate is not none and has_stall(status.tree))
}

fn Trial.check_history(edit self, path: Str) {
  reply = @ask(:history(HistoryQuery { task: if path.is_empty() { none } else { path } }))
  learned = @model.learned(path)
    .map(((task, usual_seconds, runs)) => UsualTime { task, usual_seconds, runs })
  expect reply is :history(listing) and listing.tasks == learned
}

fn Trial.check_status(edit self, path: Str) {
  @check_history(path)
  reply = @ask(:status(Query { task: if path.is_empty() { none } else { path } }))
  expect (reply is :status(_)) == (path.is_empty() or @model.inside(path).size > 0)
  :status(status) = reply else return
  check(status.tree, path, @model)
  check_printed(status, has_begun: @model.age(path) is not none)

  // There's always an unfinished task to blame, and it's an abandoned one if there is one.
  unfinished = @model.unfinished(path)
  abandoned = unfinished.filter(each => not @model.is_held(each))
  suspects = if abandoned.is_empty() { unfinished } else { abandoned }
  expect if status.holdup is some(found) { suspects.has(found.task) } else { suspects.is_empty() }

  // If any work was cut short, it's that, and not a step that never began or a parent that gave up.
  crashed = abandoned.filter(each => @model.log(each).has(:report))
  if status.holdup is some(found) and crashed.size > 0 {
    expect crashed.filter(each => @model.inside(found.task).has(each)) == [found.task]
  }

  // With no death, it's the longest stall, wherever that is, even if its branch hasn't reported.
  stalls = stalled_branches(path, @model)
  if status.holdup is some(found) {
    expect (found.reason is :abandoned) == (abandoned.size > 0)
    expect (found.reason is :stalled) == (abandoned.is_empty() and stalls.size > 0)
    if found.reason is :stalled {
      expect found.since_change == stalls.filter_map(each => @model.silence(each)).max()
      expect stalls.any(each => {
        @model.silence(each) == found.since_change and @model.inside(each).has(found.task)
      })
    }

    if found.reason is :slowest | :unmeasured {
      expect (found.reason is :slowest)
        == (@model.log(found.task).seconds_left(@model.now) is not none
          or @model.left_by_usual_time(found.task) is not none)
    }

    // Only a task that has yet to start can be blamed for a silence that isn't its own.
    expect found.since_change == @model.silence(found.task)
      or (found.reason is :stalled and @model.age(found.task) is none)
    check_waiting(found, path, @model)
  }
}

// A waiting branch only holds its parent up if no sibling is at work, and only by its next step.
fn check_waiting(holdup: Holdup, asked_for: Str, model: Model) {
  for place in Place.all {
    branch = place.path
    if not (model.waits_its_turn(branch) and model.inside(branch).has(holdup.task)) { continue }
    expect holdup.reason is :not_started and not model.log(holdup.task).has(:report)
    expect model.age(holdup.task) is none or model.unfinished(holdup.task) == [holdup.task]
    expect "{asked_for}/".starts_with("{branch}/") or not model.has_sibling_under_way(branch)
  }
}

fn run(steps: [Step]) {
  var trial = Trial {}

  // A lower ID isn't always an older process.
  for pid in [102, 104, 101, 103] { trial.restart(pid) }
  for step in steps {
    trial.take_step(step)
    trial.check_status("")
    for place in Place.all { trial.check_status(place.path) }
  }
}

fn draw_place(edit rng: random.Rng) -> Place { Place.all[rng.below(Place.all.size)] }
fn draw_pid(edit rng: random.Rng) -> ScriptPid { 101 + rng.below(4) }

// Sends each place one of these kinds of message. A place that draws none is left out of the job.
fn draw_job(edit rng: random.Rng, kinds: [Kind?]) -> List<Step> {
  var job = List<Step>()
  for place in Place.all {
    kind = kinds[rng.below(kinds.size)] else continue
    job.push(:send(plain(place, kind, draw_pid(edit rng))))
  }

  job
}

// A whole run of one task, which gives it a usual time.
fn draw_run(edit rng: random.Rng, place: Place) -> List<Step> {
  [:send(plain(place, :report, 101)), :wait(1 + rng.below(9)), :send(plain(place, :finish, 101))]
}

test "the rules hold after any sequence of steps" (steps: List<Step>) {
  set_time_limit(120s)
  run(steps)
}

// Deaths and finishes soon end the work in most sequences, so this one adds counts between its
// steps.
test "the rules hold after a busy sequence of steps" (steps: List<Step>, seed: u32) {
  set_time_limit(120s)
  var rng = random.new(seed), busy = List<Step>()
  for step in steps {
    place = draw_place(edit rng)
    for _ in 0..rng.below(5) { busy.push(:count(place, draw_pid(edit rng))) }
    busy.push(step)
  }

  run(busy)
}

// Few sequences leave a branch between its steps, so this one begins with a job that's half done.
test "the rules hold after a job has gone quiet" (steps: List<Step>, seed: u32) {
  set_time_limit(120s)
  var rng = random.new(seed)
  job = draw_job(edit rng, [none, none, :plan, :plan, :finish, :finish, :report])
  run(job + [:wait(6)] + steps.first_items(5))
}

// Few sequences run a task twice, so this one begins with earlier runs, and the start of another.
test "the rules hold when a job is run again" (steps: List<Step>, seed: u32) {
  set_time_limit(120s)
  var rng = random.new(seed), job = List<Step>()
  for _ in 0..rng.below(10) {
    place = draw_place(edit rng)
    job.append(draw_run(edit rng, place) + [:forget(place)])
  }

  job.append(draw_job(edit rng, [none, none, :plan, :plan, :finish, :report, :report]))
  for step in steps.first_items(6) { job.append([:wait(1 + rng.below(6)), step]) }
  run(job)
}

// Few sequences time all of a parent's children, so this one learns them first, and plans them
// again.
test "the rules hold when steps share workers" (steps: List<Step>, seed: u32) {
  set_time_limit(120s)
  var rng = random.new(seed), job = List<Step>()
  leaves: List<Place> = [:a_b_a, :a_b_d_e, :a_c_d]
  for place in leaves { job.append(draw_run(edit rng, place)) }
  job.push(:forget(:a))
  for place in Place.all {
    kind: Kind = if rng.below(2) == 0 { :plan } else { :report }
    workers = Figure.other(rng.below(4))
    job.push(:send(Sent { ..plain(place, kind, 101), workers }))
  }

  run(job + steps.first_items(5))
}

// Few sequences count after a late total, so this one begins with scans that may find some work.
test "the rules hold when totals come late" (steps: List<Step>, seed: u32) {
  set_time_limit(120s)
  var rng = random.new(seed), job = List<Step>()
  place = draw_place(edit rng)
  for _ in 0..5 {
    kind: Kind = if rng.below(3) == 0 { :plan } else { :report }
    total: Figure? = if rng.below(2) == 0 { none } else { :other(rng.below(12)) }
    done = Figure.other(if rng.below(4) == 0 { rng.below(3) } else { 0 })
    job.push(:send(Sent { ..plain(place, kind, 101 + rng.below(2)), total, done }))
    job.push(:wait(1 + rng.below(9)))
  }

  run(job + [:count(place, 101), :count(place, 101)] + steps.first_items(5))
}

test "the rules hold at the limits of each figure" {
  limits: List<Figure> = [:zero, :small(1), :power_of_ten(12), :largest]
  start = Sent { ..plain(:a_b, :report, 101), weight: each(limits), total: each(limits) }
  run([
    :send(start),
    :send(Sent { ..start, place: :a_c, kind: each(Kind.all), weight: each(limits) }),
    :wait_ms(1000),
    :send(Sent { ..start, done: each(limits) }),
    :wait_ms(1_000_000_000),
    :send(Sent { ..start, kind: :finish }),
  ])
}
