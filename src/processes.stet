// Asks the kernel which processes are reporting, and whether they're still alive.
import io
import system
import unix

pub type Pid = Int where 1 <= it, "has to be at least 1"

// The kernel reuses a process ID, so it takes the start time as well to name one process.
pub data ProcessId { pid: Pid, start_time: Int }

pub data CannotInspect { pid: Pid, reason: system.FsError }

pub fn CannotInspect.message(self) -> Text { "can't check on process {@pid}: {@reason}" }

pub fn ProcessId.is_younger_than(self, other: ProcessId) -> Bool {
  (@start_time, @pid) > (other.start_time, other.pid)
}

// Returns none if the process has ended, even if it's still a zombie that nobody has waited for.
// Any other failure says nothing about the process, and mustn't be taken for its death.
fn inspect(pid: Pid) -> unix.ProcessInfo? {
  match Machine.process(pid) {
    :ok(info) => info
    :failed(:missing) => none
    :failed(reason) => fail CannotInspect { pid, reason }
  }
}

pub fn identify(pid: Pid) -> ProcessId? {
  info = try inspect(pid)
  ProcessId {
    pid,
    start_time: info.start_time else fail CannotInspect { pid, reason: :unsupported },
  }
}

pub fn is_alive(process: ProcessId) -> Bool {
  // It's only dead if the kernel says that its ID is unused, or is now another process's.
  claim if succeeds {
    any Machine.process(pid) returned answer {
      pid == process.pid and match answer {
        :ok(info) => info.start_time is some(start) and result == (start == process.start_time)
        :failed(reason) => reason is :missing and not result
      }
    }
  }

  identify(process.pid) == process
}

// A process that a report may speak for. It's hidden if it's outside this PID namespace.
pub type Sighting = seen(ProcessId) | gone | hidden

pub fn Sighting.of(number: Int) -> Sighting {
  pid = Pid.of(number) else return :hidden
  if identify(pid) is some(process) { :seen(process) } else { :gone }
}

data Lineage {
  pid: Pid,
  parent: Int,
  session: Int,
  is_subshell: Bool,  // It was forked, and hasn't run a program of its own.
  is_ending: Bool,
  stack: Int,  // the address of its stack, or 0 if that's hidden from this user or already freed
}

// The kernel calls these PF_EXITING and PF_FORKNOEXEC.
const ending_flag = 0x4
const subshell_flag = 0x40

// Reads /proc/PID/stat, in which the program's name may itself hold spaces and parentheses.
fn Lineage.parse(pid: Pid, stat: [u8]) -> Lineage? {
  fields = (try stat.cut_last(')').1).words().list()
  [_state, parent, _group, session, ..] = fields else return none
  flags = try (try fields.get(6)).to_int()
  Lineage {
    pid,
    parent: try parent.to_int(),
    session: try session.to_int(),
    is_subshell: (flags & subshell_flag) != 0,
    is_ending: (flags & ending_flag) != 0,
    stack: try (try fields.get(25)).to_int(),
  }
}

// `io.read` lets other tasks run, which isn't allowed while a request is being answered.
fn read_stat(pid: Pid) -> List<u8> {
  file = io.open("/proc/{pid}/stat")
  var page = List.filled(4096, u8(0))  // The file is one line, and never near this long.
  match Disk.read_at(file.handle, 0, edit page) {
    :ok(size) => page.truncate(size)
    :failed(reason) => fail file.error(reason)
  }

  page
}

fn read_lineage(pid: Pid) -> Lineage? {
  stat = read_stat(pid) catch e {
    if inspect(pid) is none { return none }
    fail CannotInspect { pid, reason: e.reason }
  }

  Lineage.parse(pid, stat) else fail CannotInspect { pid, reason: :invalid }
}

// The kernel gives an orphan to init or a service manager, which mustn't pass for the process that
// started it. A true parent shares its child's session, unless the child has begun one of its own.
fn Lineage.true_parent(self) -> Lineage? {
  parent = try read_lineage(try Pid.of(@parent))
  if @session == parent.session or @session == @pid { parent } else { none }
}

// Finds the process that ran `child`. A script may be killed while its report is on the way.
pub fn find_parent(child: Pid) -> Sighting {
  own = read_lineage(child) else return :gone
  if own.parent == 0 { return :hidden }
  if own.true_parent() is some(parent) { Sighting.of(parent.pid) } else { :gone }
}

// The trail to the holder may be cut, by a subshell in between that has ended or run a program. So
// a copy of the same script is taken for the holder's, unless its trail leads to that script
// without passing through the holder.
fn Lineage.is_subshell_of(self, holder: Pid) -> Bool {
  if not @is_subshell { return false }

  // A program's stack is put at a random address, which only its copies share.
  is_same_script = @stack != 0 and read_lineage(holder)?.stack == @stack
  var ancestor = self
  while ancestor.is_subshell or is_same_script {
    ancestor = ancestor.true_parent() else break
    if ancestor.pid == holder { return true }
    if ancestor.is_original_of(self) { return false }
  }

  is_same_script
}

fn Lineage.is_original_of(self, subshell: Lineage) -> Bool {
  not @is_subshell and @stack == subshell.stack
}

// Who a script's command speaks for, on a task that `holder` has. Returns none if the script is
// dying, since what it's a copy of may no longer show.
pub fn resolve_subshell(script: ProcessId, holder: ProcessId) -> ProcessId? {
  // It's never a third process, and a dead holder gains nothing from a subshell that outlives it.
  claim if succeeds and result is some(speaker) and speaker != script {
    speaker == holder and is_alive(holder) returned true
  }

  // It only speaks for nobody if the kernel has said that the script is dead or dying.
  claim if succeeds and result is none {
    Machine.process(script.pid) returned :failed(:missing)
      or any read_lineage(pid) returned some(own) { pid == script.pid and own.is_ending }
  }

  if script == holder or not is_alive(holder) { return script }
  own = try read_lineage(script.pid)
  if own.is_subshell_of(holder.pid) { holder } else if own.is_ending { none } else { script }
}

// A command and the process that ran it, as they're numbered in the command's PID namespace.
pub data Family { command: ProcessId, script: ProcessId }

// Returns none if this command's script has died, or is outside its PID namespace.
pub fn own_family() -> Family? {
  command = try identify(Process.pid())
  :seen(script) = find_parent(command.pid) else return none
  Family { command, script }
}
