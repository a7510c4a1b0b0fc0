import system { FakeDisk }
import unix { FakeMachine, FakeProcess, ProcessInfo }

with Process, ProcessControl = FakeProcess.new(),
  Machine = FakeMachine.new(),
  Fs, Disk, FileInfo, FileControl = FakeDisk.new()

fn mark_of(folder: Path) -> Mark {
  io.make_folders(folder)
  Mark.of(io.stat(folder) else panic("it was just made"))
}

// Adds a process that no signal ends.
fn add_process(pid: Int, limit: Str) {
  Machine.processes[pid] = ProcessInfo { name: "till", parent: 1, memory: none, start_time: 7 }
  ProcessControl.live_pids.push(pid)
  Fs.files["/proc/{pid}/limits"] = copy "Max file size  {limit}  unlimited  bytes\n".bytes
}

test "no process is signaled that lacks this folder's mark, and nor is the daemon itself" {
  mark = mark_of("branch")
  add_process(10, "unlimited")
  add_process(11, "{mark_of("other").number}")
  add_process(Process.pid(), "{mark.number}")
  expect mark.kill_all(1s) and ProcessControl.sent_signals.is_empty()
}

test "a marked process that won't die is given up on in time, and isn't taken for gone" {
  mark = mark_of("branch")
  add_process(10, "{mark.number}")
  began = Clock.monotonic()
  expect not mark.kill_all(1s)
  expect Clock.monotonic() - began <= 1s
  expect ProcessControl.sent_signals.first()?.pid == 10

  Machine.processes.clear()
  ProcessControl.live_pids.clear()
  expect mark.kill_all(1s)
}

test "a limit that the operator has set isn't replaced by the mark" {
  ProcessControl.limits[:file_size] = (1000, unix.unlimited)
  expect mark_of("branch").limits().map(limit => limit.resource) == [:heap]
}
