// Sends generated histories of requests to the service and to a plain model, and checks the rules
// in NOTES.md on every branch after each step.
import clock { FakeClock }
import json
import random
import unix { FakeMachine, FakeProcess, ProcessInfo }
import ./model { Kind, Message, Model, Place }
import ./peers { Sender }
import ./processes { ProcessId }
import ./protocol { Branch, Query, Reply, Request, Update }
import ./service { Service }
import ./summary { Summary, whole }

const stall_after = 30s

type Small = Int where 1 <= it <= 9
type Worker = Int where 101 <= it <= 104  // a process ID
data Sent { place: Place, kind: Kind, worker: Worker, weight: Small?, total: Small?, done: Small? }

type Step =
  | send(Sent)
  | count(Place, Worker)
  | resend(u8)
  | wait(Small)
  | kill(Worker)
  | restart(Worker)  // A new process gets its ID.
  | forget(Place)

with Process = FakeProcess.new(), Machine = FakeMachine.new(), Clock = FakeClock { frozen: true }

type Trial {
  service: Service = Service.new(stall_after),
  model: Model = Model {},
  sent: List<Sent> = [],
  processes_started: Int = 0,
}

fn Trial.ask(edit self, request: Request) -> Reply {
  @service.answer(json.encode(request), Sender { own: :hidden, parent: :hidden })
}

fn Trial.send(edit self, sent: Sent) {
  Sent { place, kind, worker, weight, total, .. } = sent
  done = sent.done else 0
  process = @model.alive.filter(each => each.pid == worker).first()
  @model.send(place.path, Message { kind, process, weight, total, done })
  @sent.push(sent)

  update = Update { task: place.path, process: :pid(worker), weight, total, done }
  reply = @ask(match kind {
    :plan => :plan(update)
    :report => :report(update)
    :finish => :finish(update)
  })

  is_late = kind is not :finish and @model.history(place.path).has(:finish)
  expect if is_late { reply is :already_finished } else { reply is :ok }
}

fn Trial.wait(edit self, time: Duration) { Clock.ms += time.ms() }

fn Trial.kill(edit self, pid: Worker) {
  Machine.processes.swap_remove(pid)
  @model.alive.retain(process => process.pid != pid)
}

fn Trial.restart(edit self, pid: Worker) {
  @kill(pid)
  @processes_started += 1
  start_time = @processes_started
  Machine.processes[pid] = ProcessInfo { name: "sh", parent: 1, memory: none, start_time }
  @model.alive.push(ProcessId { pid, start_time })
}

fn Trial.take_step(edit self, step: Step) {
  match step {
    :send(sent) => @send(sent)
    :count(place, worker) => {
      @wait(2s)
      done = Small.of(@model.history(place.path).done() + 1)
      @send(Sent { place, kind: :report, worker, weight: none, total: 9, done })
    }
    :resend(number) => if @sent.size > 0 { @send(@sent[Int(number) % @sent.size]) }
    :wait(time) => @wait(5s * time)
    :kill(worker) => @kill(worker)
    :restart(worker) => @restart(worker)
    :forget(place) => {
      reply = @ask(:forget(Branch { task: place.path }))
      is_allowed = @model.forget(place.path)
      expect if is_allowed { reply is :ok } else { reply is :refused(_) }
    }
  }
}

fn longest_estimate(summary: Summary) -> Duration {
  var longest = summary.estimate?.left else 0s
  for child in summary.children { longest = max(longest, longest_estimate(child)) }
  longest
}

fn below(path: Str, name: Str) -> Text { "{path}/{name}".trim_prefix("/") }

fn check(summary: Summary, path: Str, model: Model) {
  history = model.history(path)
  unfinished = model.unfinished(path)
  abandoned = unfinished.filter(each => not model.is_held(each))
  is_complete = unfinished.is_empty() and not model.tasks.is_empty()
  expect (summary.state is :complete) == is_complete
  expect (summary.millionths == whole) == is_complete
  expect summary.done == history.done() and summary.total == history.total()
  expect summary.weight == (history.weight() else 1) and summary.pid == history.holder?.pid
  expect (summary.state is :abandoned) == abandoned.has(path)
  expect summary.state.cannot_finish() == (abandoned.size > 0)
  if summary.estimate is some(estimate) {
    expect abandoned.is_empty() and estimate.left == longest_estimate(summary)
  }

  // A child is there just if it has reported, or something below it has.
  descendants = model.inside(path).filter(each => each != path)
  names: List<Text> = descendants.map(each => copy each[path.size..].trim_prefix("/").cut('/').0)
  expect Set.of(summary.children.map(child => child.name)) == Set.of(names)
  for child in summary.children { check(child, below(path, child.name), model) }
}

fn Trial.check_status(edit self, path: Str) {
  reply = @ask(:status(Query { task: if path.is_empty() { none } else { path } }))
  expect (reply is :status(_)) == (path.is_empty() or @model.inside(path).size > 0)
  :status(status) = reply else return
  check(status.tree, path, @model)

  // There's always an unfinished task to blame, and it's an abandoned one if there is one.
  unfinished = @model.unfinished(path)
  abandoned = unfinished.filter(each => not @model.is_held(each))
  suspects = if abandoned.is_empty() { unfinished } else { abandoned }
  expect if status.holdup is some(found) { suspects.has(found.task) } else { suspects.is_empty() }
}

fn run(steps: [Step]) {
  var trial = Trial {}

  // A lower ID isn't always an older process.
  for worker in [102, 104, 101, 103] { trial.restart(worker) }
  for step in steps {
    trial.take_step(step)
    trial.check_status("")
    for place in Place.all { trial.check_status(place.path) }
  }
}

test "the rules hold after any history" (steps: List<Step>) { run(steps) }

// Deaths and finishes soon end the work in most histories, so this one adds counts between its
// steps.
test "the rules hold after a busy history" (steps: List<Step>, seed: u32) {
  var rng = random.new(seed), busy = List<Step>()
  for step in steps {
    place = Place.all[rng.below(Place.all.size)]
    for _ in 0..rng.below(5) { busy.push(:count(place, 101 + rng.below(4))) }
    busy.push(step)
  }

  run(busy)
}
