// Asks the kernel which processes are reporting, and whether they're still alive.
import io
import system
import unix

pub type Pid = Int where 1 <= it, "has to be at least 1"

// The kernel reuses a process ID, so it takes the start time as well to name one process.
pub data ProcessId { pid: Pid, start_time: Int }

pub data CannotInspect { pid: Pid, reason: system.FsError }

pub fn CannotInspect.message(self) -> Text { "can't check on process {@pid}: {@reason}" }

pub fn ProcessId.is_younger_than(self, other: ProcessId) -> Bool {
  (@start_time, @pid) > (other.start_time, other.pid)
}

// Returns none if the process has ended, even if it's still a zombie that nobody has waited for.
// Any other failure says nothing about the process, and mustn't be taken for its death.
fn inspect(pid: Pid) -> unix.ProcessInfo? {
  match Machine.process(pid) {
    :ok(info) => info
    :failed(:missing) => none
    :failed(reason) => fail CannotInspect { pid, reason }
  }
}

pub fn identify(pid: Pid) -> ProcessId? {
  info = try inspect(pid)
  ProcessId {
    pid,
    start_time: info.start_time else fail CannotInspect { pid, reason: :unsupported },
  }
}

pub fn is_alive(process: ProcessId) -> Bool {
  // It's only dead if the kernel says that its ID is unused, or is now another process's.
  claim if succeeds {
    any Machine.process(pid) returned answer {
      pid == process.pid and match answer {
        :ok(info) => info.start_time is some(start) and result == (start == process.start_time)
        :failed(reason) => reason is :missing and not result
      }
    }
  }

  identify(process.pid) == process
}

// A process that a report may speak for. It's hidden if it's outside this PID namespace.
pub type Sighting = seen(ProcessId) | gone | hidden

pub fn Sighting.of(number: Int) -> Sighting {
  pid = Pid.of(number) else return :hidden
  if identify(pid) is some(process) { :seen(process) } else { :gone }
}

data Lineage { parent: Int, session: Int }

// Reads /proc/PID/stat, in which the program's name may itself hold spaces and parentheses.
fn Lineage.parse(stat: [u8]) -> Lineage? {
  fields = (try stat.cut_last(')').1).words().list()
  [_state, parent, _group, session, ..] = fields else return none
  Lineage { parent: try parent.to_int(), session: try session.to_int() }
}

fn read_lineage(pid: Pid) -> Lineage? {
  stat = io.read("/proc/{pid}/stat") catch e {
    if inspect(pid) is none { return none }
    fail CannotInspect { pid, reason: e.reason }
  }

  Lineage.parse(stat) else fail CannotInspect { pid, reason: :invalid }
}

// Finds the process that ran `child`. If a script is killed while its report is on the way, the
// kernel gives the reporting command to init or a service manager, which mustn't pass for the
// script. A true parent shares its child's session, unless the child has begun one of its own.
pub fn find_parent(child: Pid) -> Sighting {
  own = read_lineage(child) else return :gone
  parent = Pid.of(own.parent) else return :hidden
  parents = read_lineage(parent) else return :gone
  if own.session == parents.session or own.session == child { Sighting.of(parent) } else { :gone }
}

// A command and the process that ran it, as they're numbered in the command's PID namespace.
pub data Family { command: ProcessId, script: ProcessId }

// Returns none if this command's script has died, or is outside its PID namespace.
pub fn own_family() -> Family? {
  command = try identify(Process.pid())
  :seen(script) = find_parent(command.pid) else return none
  Family { command, script }
}
