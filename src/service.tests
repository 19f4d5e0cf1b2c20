import unix { FakeMachine, FakeProcess, ProcessInfo }
import ./summary { Summary }

fn process(parent: Int, start_time: Int) -> ProcessInfo {
  ProcessInfo { name: "sh", parent, memory: none, start_time }
}

const sender = Sender {
  own: :seen(ProcessId { pid: 7, start_time: 200 }),
  parent: :seen(ProcessId { pid: 6, start_time: 100 }),
}

with Process = FakeProcess.new(),
  Machine = FakeMachine { processes: Map.of_pairs([(6, process(1, 100)), (7, process(6, 200))]) }

fn Service.ask(edit self, line: Str) -> Text { @answer(line, sender).encode() }

test "a report shows in the status" {
  var service = Service.new(30s)
  expect service.ask(`{"type":"report","task":"b","parent":"a","weight":2,"total":8,"done":2}`)
    == `{"type":"ok"}`
  :status(status) = service.answer(`{"type":"status","task":"a/b"}`, sender) else panic("no status")
  expect status.tree.name == "a/b" and status.tree.weight == 2 and status.tree.millionths == 250_000
}

table BadRequest | line: Str                                  | reason: Str {
  not_json       | "50%"                                      | "bad request"
  unknown_type   | `{"type":"boast","task":"a"}`              | "bad request"
  misspelled     | `{"type":"report","task":"a","totl":5}`    | "totl"
  negative       | `{"type":"report","task":"a","done":-1}`   | "can't be negative"
  weightless     | `{"type":"plan","task":"a","weight":0}`    | "at least 1"
  no_workers     | `{"type":"plan","task":"z","workers":0}`   | "at least 1"
  half_a_worker  | `{"type":"plan","task":"z","workers":1.5}` | "workers"
  too_large      | `{"type":"report","task":"a","done":99999999999999999999}` | "done"
  no_name        | `{"type":"finish","task":""}`              | "can't be empty"
  missing        | `{"type":"status","task":"a"}`             | "there's no task a"
  clear_all      | `{"type":"history","clear":true}`          | "needs a task"
}

test "a bad request is refused with its reason, and changes nothing" {
  var service = Service.new(30s)
  bad = each(BadRequest.all)
  expect service.answer(bad.line, sender) is :refused(refusal)
    and refusal.reason.contains(bad.reason)
  expect service.board.root.children.is_empty()
}

test "the deepest tree can be sent and read back" {
  var service = Service.new(30s)
  expect service.ask(`{"type":"finish","task":"` + "a/".repeat(31) + `a"}`) == `{"type":"ok"}`
  expect json.decode<Reply>(service.ask(`{"type":"status"}`)) is :status(_)
}

test "a damaged request is answered" (position: u8, byte: u8) {
  var service = Service.new(30s)
  var line = copy `{"type":"report","task":"b","parent":"a","weight":2,"total":8,"done":2}`.bytes
  line[Int(position) % line.size] = byte
  expect (service.answer(line, sender) is :ok) == (service.board.root.children.size == 1)
}

fn Service.tree(edit self) -> Summary {
  :status(status) = @answer(`{"type":"status"}`, sender) else panic("no status")
  status.tree
}

test "a report speaks for its sender, the sender's parent or a named process" {
  var service = Service.new(30s)
  _ = service.ask(`{"type":"report","task":"a"}`)
  _ = service.ask(`{"type":"report","task":"b","process":"senders_parent"}`)
  _ = service.ask(`{"type":"report","task":"c","process":{"pid":6}}`)
  _ = service.ask(`{"type":"report","task":"d","process":{"pid":99}}`)
  expect service.tree().children.map(child => child.pid) == [7, 6, 6, none]

  _ = Machine.processes.swap_remove(7)
  expect service.tree().children.map(child => child.state)
    == [:abandoned, :running, :running, :abandoned]
}

test "a new process with the same ID doesn't keep a task alive" {
  var service = Service.new(30s)
  _ = service.ask(`{"type":"report","task":"a"}`)
  Machine.processes[7] = process(6, 201)
  expect service.tree().state == :blocked
}

test "a connection that outlives its process doesn't speak for the next one with that ID" {
  var service = Service.new(30s)
  _ = service.ask(`{"type":"report","task":"a"}`)
  Machine.processes[7] = process(1, 201)
  _ = service.ask(`{"type":"report","task":"a"}`)
  expect service.tree().state == :blocked
}

test "a process that can't be checked isn't taken for dead" {
  var service = Service.new(30s)
  _ = service.ask(`{"type":"report","task":"a"}`)
  Machine.process.answer_next(:failed(:too_many))
  expect service.ask(`{"type":"status"}`).contains("can't check on process 7")
  expect service.tree().state == :running
}

test "a sender in another PID namespace is refused" {
  var service = Service.new(30s)
  expect service.answer(`{"type":"report","task":"a"}`, Sender { own: :hidden, parent: :hidden })
    is :refused(_)
}

test "a sender that's refused hears of that before any fault in its path" {
  var service = Service.new(30s)
  expect service.answer(`{"type":"report","task":""}`, Sender { own: :hidden, parent: :hidden })
      is :refused(refusal)
    and refusal.reason.contains("PID namespace")
}

test "a command's word on its script is only taken if their IDs mean the same here" {
  var service = Service.new(30s)
  report = `{"type":"report","task":"a","process":{"family":{"command":{"pid":2,"start_time":200},`
    + `"script":{"pid":1,"start_time":100}}}}`
  expect service.answer(report, Sender { own: :hidden, parent: :hidden }) is :refused(_)
  expect service.answer(report, sender) is :ok
  expect service.tree().children.map(child => child.pid) == [6]
}

test "a branch isn't forgotten if its process can't be checked" {
  var service = Service.new(30s)
  _ = service.ask(`{"type":"report","task":"a"}`)
  Machine.process.answer_next(:failed(:too_many))
  expect service.ask(`{"type":"forget","task":"a"}`).contains("can't check on process 7")
  expect service.tree().state == :running
}

test "the status of a branch that isn't between steps doesn't check the rest of its job" {
  var service = Service.new(30s)
  _ = service.ask(`{"type":"report","task":"ci/test"}`)
  _ = service.ask(`{"type":"finish","task":"ci/env/setup"}`)
  checks = Machine.process.calls.size
  expect service.ask(`{"type":"status","task":"ci/env"}`).contains(`"state":"complete"`)
  expect Machine.process.calls.size == checks
}

fn Service.learned(edit self) -> List<Text> {
  :history(listing) = @answer(`{"type":"history"}`, sender) else panic("no history")
  listing.tasks.map(each => "{each.task} {each.runs}")
}

test "any client can list history and clear it, and clearing leaves the board alone" {
  var service = Service.new(30s)
  expect service.ask(`{"type":"history"}`) == `{"type":"history","tasks":[]}`
  _ = service.ask(`{"type":"report","task":"a/b"}`)
  _ = service.ask(`{"type":"finish","task":"a/b"}`)
  expect service.ask(`{"type":"history","task":"b","parent":"a"}`)
    == `{"type":"history","tasks":[{"task":"a/b","usual_seconds":0,"runs":1}]}`
  expect service.ask(`{"type":"history","task":"a","clear":true}`) == `{"type":"ok"}`
  expect service.learned().is_empty() and service.tree().state == :complete
}

test "a run isn't learned if a holder died before the task was finished or taken over" {
  var service = Service.new(30s)
  for task in ["finished", "retried", "handed_on"] {
    _ = service.ask(`{"type":"report","process":{"pid":6},"task":"` + task + `"}`)
  }

  _ = service.ask(`{"type":"report","task":"stillborn","process":{"pid":99}}`)
  _ = service.ask(`{"type":"report","task":"handed_on"}`)
  _ = Machine.processes.swap_remove(6)
  for task in ["retried", "stillborn"] {
    _ = service.ask(`{"type":"report","task":"` + task + `"}`)
  }

  for task in ["finished", "retried", "handed_on", "stillborn"] {
    _ = service.ask(`{"type":"finish","task":"` + task + `"}`)
  }

  expect service.learned() == ["handed_on 1"]
}

test "a finish counts even if the holder can't be checked, but its run isn't learned" {
  var service = Service.new(30s)
  _ = service.ask(`{"type":"report","task":"a","process":{"pid":6}}`)
  Machine.process.answer_next(:ok(process(6, 200)))
  Machine.process.answer_next(:failed(:too_many))
  expect service.ask(`{"type":"finish","task":"a"}`) == `{"type":"ok"}`
  expect service.tree().state == :complete and service.learned().is_empty()
}
