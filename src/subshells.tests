// Grows families of processes on a fake machine, and has them run commands. Each command has to do
// what it would with a `--pid` that's worked out from the forks that really happened.
import json
import system { FakeDisk }
import unix { FakeMachine, FakeProcess, ProcessInfo }
import ./model { Kind }
import ./peers { Sender }
import ./processes { Family, Pid, ProcessId }
import ./protocol { Query, Reply, Reporter, Request, Update }
import ./service { Service }
import ./summary { Summary }

with Fs, Disk, FileInfo, FileControl = FakeDisk.new(),
  Process = FakeProcess.new(),
  Machine = FakeMachine.new()

const init: Pid = 1

table Place | path: Str {
  job       | "copy"
  branch    | "copy/photos"
  leaf      | "copy/photos/1"
  other     | "copy/music"
}

// Each number picks one of the living processes, counting back from the youngest.
type Step = fork(u8) | run_program(u8) | exec(u8) | end(u8) | count(u8) | command(u8, Kind, Place)

data Shell {
  parent: Pid,
  program: Int,             // Each program that's run has its own number, which its copies share.
  origins: List<Pid> = [],  // every process that this is a subshell of, alive or not
}

type Trial {
  service: Service = Service.new(forever),
  twin: Service = Service.new(forever),  // This one is told each `--pid`.
  shells: Map<Pid, Shell> = Map(),
  last_number: Pid = 100,
}

fn id(pid: Pid) -> ProcessId { ProcessId { pid, start_time: pid } }

fn Trial.next_number(edit self) -> Pid {
  @last_number += 1
  @last_number
}

fn Trial.put(edit self, pid: Pid, take shell: Shell) {
  Machine.processes[pid] = ProcessInfo {
    name: "sh",
    parent: shell.parent,
    memory: none,
    start_time: pid,
  }

  session = if pid == init { init } else { 100 }
  flags = if shell.origins.is_empty() { 0x40_0000 } else { 0x40_0040 }
  stat = "{pid} (sh) S {shell.parent} 100 {session} 0 -1 {flags} {"0 ".repeat(18)}{shell.program} 0"
  Fs.files["/proc/{pid}/stat"] = stat.bytes
  if pid != init { @shells[pid] = shell }
}

fn Trial.run_program(edit self, parent: Pid) {
  pid = @next_number()
  @put(pid, Shell { parent, program: pid })
}

fn Trial.end(edit self, pid: Pid) {
  @shells.retain((other, _) => other != pid)
  Machine.processes.swap_remove(pid)
  Fs.files.swap_remove("/proc/{pid}/stat")
  for other, shell in copy @shells {
    if shell.parent == pid { @put(other, Shell { ..shell, parent: init }) }
  }
}

fn ask(edit service: Service, request: Request) -> Reply {
  service.answer(json.encode(request), Sender { own: :gone, parent: :gone })
}

fn shown(edit service: Service, path: Str = "copy") -> Summary? {
  :status(status) = ask(edit service, :status(Query { task: path })) else return none
  status.tree
}

fn Trial.speaker(self, script: Pid, holder: Pid) -> Pid {
  Shell { origins, program, .. } = @shells[script]
  (some(held), some(original)) = (@shells.get(holder), origins.last()) else return script
  is_same_program = held.program == program

  // NOTES.md has this gap: a subshell that's cut off is only known by the program that it copies.
  if origins.find(holder) is some(at) {
    is_cut_off = origins[..at].any(between => @shells.get(between)?.program != program)
    return if is_cut_off and not is_same_program { script } else { holder }
  }

  // It isn't the holder's, but the holder has the benefit of any doubt.
  is_traced = origins.all(each => @shells.has(each)) and @shells[original].program == program
  if is_same_program and not is_traced { holder } else { script }
}

fn request(kind: Kind, process: Reporter, done: Int, path: Str = "copy") -> Request {
  update = Update { task: path, process, done }
  match kind {
    :plan => :plan(update)
    :report => :report(update)
    :finish => :finish(update)
  }
}

// The process whose subshells speak for it in a command, if it's alive.
fn Trial.holder(edit self, kind: Kind, path: Str) -> Pid? {
  task = shown(edit @twin, path)
  if task?.stage is some(:started | :finished) { return task?.pid }
  if kind is not :plan { return none }
  var above = path
  while above.has('/') {
    above = above.cut_last('/').0
    if shown(edit @twin, above) is some(job) and job.stage is :started { return job.pid }
  }

  none
}

fn Trial.command(edit self, script: Pid, kind: Kind, path: Str, units: Int) {
  done = (shown(edit @twin, path)?.done else 0) + units
  speaker = if @holder(kind, path) is some(pid) { @speaker(script, pid) } else { script }
  family = Family { command: id(@next_number()), script: id(script) }
  expect ask(edit @service, request(kind, :family(family), done, path))
    == ask(edit @twin, request(kind, :pid(speaker), done, path))
}

fn Trial.pick(self, choice: u8) -> Pid { @shells.keys().reversed()[Int(choice) % @shells.size] }

fn Trial.take_step(edit self, step: Step) {
  match step {
    :fork(choice) => {
      parent = @pick(choice)
      Shell { program, origins, .. } = copy @shells[parent]
      @put(@next_number(), Shell { parent, program, origins: [parent] + origins })
    }
    :run_program(choice) => @run_program(@pick(choice))
    :exec(choice) => {
      (pid, program) = (@pick(choice), @next_number())
      @put(pid, Shell { parent: @shells[pid].parent, program })
    }
    :end(choice) => @end(@pick(choice))
    :count(choice) => @command(@pick(choice), :report, "copy", 1)
    :command(choice, kind, place) => @command(@pick(choice), kind, place.path, 0)
  }
}

fn run(steps: [Step]) {
  var trial = Trial {}
  trial.put(init, Shell { parent: init, program: init })
  for step in steps {
    if trial.shells.is_empty() { trial.run_program(init) }
    trial.take_step(step)
    for place in Place.all {
      task = shown(edit trial.service, place.path)
      wanted = shown(edit trial.twin, place.path)
      expect (task?.state, task?.pid, task?.done) == (wanted?.state, wanted?.pid, wanted?.done)
    }
  }
}

test "a command speaks for the holder just if it's from one of its subshells" (steps: List<Step>) {
  run(steps)
}

// A drawn sequence seldom nests subshells below the holder, so these all begin that way.
test "subshells are known whichever of the processes above them end or run other programs" {
  changes: List<Step> = [
    :end(1),
    :end(2),
    :end(3),
    :exec(0),
    :exec(1),
    :exec(2),
    :exec(3),
    :fork(3),
  ]
  first: Step = each(:fork(0), :run_program(0))
  run([first, :count(0), :fork(0), :fork(0), :fork(0), each(changes), each(changes), :count(0)])
}

test "a subshell only takes a task from its sibling if it can be traced to their script" {
  changes: List<Step> = [
    :end(1),
    :end(2),
    :end(4),
    :exec(1),
    :exec(2),
    :exec(3),
    :exec(4),
    :count(3),
  ]
  family: List<Step> = [:fork(0), :count(0), :fork(1), :fork(0), :fork(0)]
  run(family + [each(changes), each(changes), :count(0), :end(0)])
}

// A script, its subshell and another script each may have a task above the step that's then named.
test "a subshell plans for the holder of the nearest task above that's under way" {
  var steps: List<Step> = [:fork(0), :run_program(1)]
  for place in [Place.job, Place.branch] {
    kind: Kind? = each(none, :plan, :report, :finish)
    if kind is some(sent) { steps.push(:command(each(0, 1, 2), sent, place)) }
  }

  steps.append([:fork(each(0, 1, 2)), :command(0, each(:plan, :report), :leaf), :end(0)])
  run(steps + [:end(2), :end(1)])
}

test "a subshell doesn't plan for a holder that has died, or for one further up" {
  run([
    :count(0),
    :fork(0),
    :command(0, :report, :branch),
    :fork(0),
    :end(1),
    :command(0, :plan, :leaf),
  ])
}

const script_pid: Pid = 101
const subshell_pid: Pid = 102

fn holder_with_subshell() -> Trial {
  var trial = Trial {}
  trial.put(init, Shell { parent: init, program: init })
  trial.put(script_pid, Shell { parent: init, program: script_pid })
  trial.put(subshell_pid, Shell { parent: script_pid, program: script_pid, origins: [script_pid] })
  _ = ask(edit trial.service, request(:report, :pid(script_pid), 0))
  trial
}

// Reports a unit, and returns the process that then holds the task.
fn Trial.holder_after(edit self, reporter: Reporter) -> Pid? {
  sender = Sender { own: :seen(id(subshell_pid)), parent: :seen(id(subshell_pid)) }
  expect @service.answer(json.encode(request(:report, reporter, 1)), sender) is :ok
  task = try shown(edit @service)
  expect task.done == 1
  task.pid
}

test "another client in a subshell speaks for the process that it names" {
  var trial = holder_with_subshell()
  expect trial.holder_after(each(:sender, :senders_parent, :pid(subshell_pid))) == subshell_pid
}

test "a command that can't name its subshell, or has other IDs, still speaks for the holder" {
  var trial = holder_with_subshell()
  foreign = Family { command: id(3), script: id(2) }
  expect trial.holder_after(each(:senders_script, :family(foreign))) == script_pid
}

test "a subshell that dies as its report is read doesn't take the task" {
  var trial = holder_with_subshell()
  Fs.files["/proc/102/stat"] = "102 (sh) R 1 100 100 0 -1 {0x40_0044}{" 0".repeat(42)}".bytes
  expect trial.holder_after(:senders_script) == script_pid
}

test "two processes whose stacks are hidden aren't taken for copies" {
  var trial = holder_with_subshell()
  trial.put(script_pid, Shell { parent: init, program: 0 })
  trial.put(subshell_pid, Shell { parent: init, program: 0, origins: [99] })
  expect trial.holder_after(:senders_script) == subshell_pid
}
