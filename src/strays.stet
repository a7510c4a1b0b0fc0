// Kills what's left of earlier runs of the register command. A run's processes normally die with
// it, but not if the child that tracks them is killed, and the daemon may have restarted since.
import exec
import fnv
import io
import tasks
import unix

const max_passes = 100

// A number that stands for one daemon's folder, and that its runs carry as a resource limit far too
// high to be reached. Unlike a process group, a variable or an open file, a limit passes to every
// descendant, even one that detaches itself or is started afresh.
pub type Mark { number: Int }

pub fn Mark.of(folder: io.Stat) -> Mark {
  // Stet takes 1 << 62 for no limit.
  Mark { number: (1 << 61) + Int(fnv.hash_64("{folder.device} {folder.inode}") >> 3) }
}

// Returns the limits that mark a run. There are two, since the operator or the command may need
// one.
pub fn Mark.limits(self) -> List<exec.ResourceLimit> {
  resources: List<unix.Resource> = [:file_size, :heap]
  resources
    .filter(resource => Process.resource_limit(resource) is :ok(soft, _) and soft == unix.unlimited)
    .map(resource => exec.ResourceLimit { resource, soft: @number, hard: unix.unlimited })
}

// Kills every marked process, waits up to `patience` for them, and returns whether they're all
// gone.
pub fn Mark.kill_all(self, patience: Duration) -> Bool {
  deadline = Clock.monotonic() + patience
  pause = patience / max_passes

  // A process can start another before it's looked at, so this goes on until there's no new one.
  var harmless = Set.of([Process.pid()])
  for _ in 0..max_passes {
    suspects = (list_pids() catch _ { return false }).filter(pid => not harmless.has(pid))
    if suspects.is_empty() { return true }
    for pid in suspects {
      if @kill_if_marked(pid) is :harmless { harmless.add(pid) }
    }

    if suspects.all(pid => harmless.has(pid)) { continue }
    if Clock.monotonic() + pause > deadline { break }
    _ = tasks.sleep(pause)
  }

  false
}

// A process is harmless if it has exited, lacks the mark or is hidden from this user.
type Verdict = harmless | look_again

fn Mark.kill_if_marked(self, pid: Int) -> Verdict {
  require pid > 1

  // The start time is read before the mark, so a process that reuses the id isn't signaled.
  claim before Machine.process(_) { Mark.is_on never called }
  claim ProcessControl.signal never called and ProcessControl.signal_group never called
  claim before ProcessControl.signal_exact(signaled, start_time, _) {
    signaled == pid
      and last Mark.is_on(_, pid) returned true
      and last Machine.process(pid) returned :ok(process)
      and process.start_time == start_time
  }

  start_time = match Machine.process(pid) {
    :ok(process) => process.start_time else return :look_again
    :failed(:missing | :denied) => return :harmless
    :failed(_) => return :look_again
  }

  is_marked = @is_on(pid) catch e {
    return if e.reason is :missing | :denied { :harmless } else { :look_again }
  }

  if not is_marked { return :harmless }

  // Whether or not this works, the next pass shows whether the process has gone.
  _ = ProcessControl.signal_exact(pid, start_time, :kill)
  :look_again
}

fn Mark.is_on(self, pid: Int) -> Bool { io.read_text("/proc/{pid}/limits").contains(" {@number} ") }

fn list_pids() -> List<Int> {
  names = io.list_names("/proc") catch io.Error { reason: :missing, .. } { return [] }
  names.filter_map(name => name.to_int()).filter(pid => pid > 1)
}
