import system { FakeDisk }
import unix { FakeMachine, FakeProcess, ProcessInfo }

fn proc_folder() -> FakeDisk {
  var disk = FakeDisk.new()
  for stat in [
    "1 (init) S 0 1 1 0",
    "20 (a) S 9 9 9 (b) S 1 20 20 0",
    "21 (child) S 20 20 20 0",
    "22 (orphan) S 1 20 20 0",
    "23 (setsid) S 20 23 23 0",
    "24 (parent just died) S 19 20 20 0",
  ] {
    disk.files["/proc/{stat.cut(' ').0}/stat"] = "{stat}{" 0".repeat(45)}\n".bytes
  }

  disk
}

const script = ProcessInfo { name: "sh", parent: 1, memory: none, start_time: 5 }

with Fs, Disk, FileInfo, FileControl = proc_folder(),
  Process = FakeProcess.new(),
  Machine = FakeMachine { processes: Map.of_pairs([(20, script)]) }

test "the process that ran a command is found, but not one that adopted it" {
  expect find_parent(each(21, 23)) == :seen(ProcessId { pid: 20, start_time: 5 })
  expect find_parent(each(22, 24, 99)) == :gone
  expect find_parent(1) == :hidden
}
