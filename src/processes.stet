// Asks the kernel which processes are reporting, and whether they're still alive.
import system
import unix

pub type Pid = Int where 1 <= it, "has to be at least 1"

// The kernel reuses a process ID, so it takes the start time as well to name one process.
pub data ProcessId { pid: Pid, start_time: Int }

pub data CannotInspect { pid: Pid, reason: system.FsError }

pub fn ProcessId.is_younger_than(self, other: ProcessId) -> Bool {
  (@start_time, @pid) > (other.start_time, other.pid)
}

// Returns none if the process has ended, even if it's still a zombie that nobody has waited for.
// Any other failure says nothing about the process, and mustn't be taken for its death.
fn inspect(pid: Pid) -> unix.ProcessInfo? {
  match Machine.process(pid) {
    :ok(info) => info
    :failed(:missing) => none
    :failed(reason) => fail CannotInspect { pid, reason }
  }
}

pub fn identify(pid: Pid) -> ProcessId? {
  info = try inspect(pid)
  ProcessId {
    pid,
    start_time: info.start_time else fail CannotInspect { pid, reason: :unsupported },
  }
}

pub fn identify_parent(pid: Pid) -> ProcessId? {
  info = try inspect(pid)
  identify(Pid.of(info.parent) else fail CannotInspect { pid, reason: :denied })
}

pub fn is_alive(process: ProcessId) -> Bool { identify(process.pid) == process }
